// What culverts do to the ponds and the outlets, and the table of culverts.
import test_tabs { css, open_tab, wait }

import ./helpers/controls { add_culvert, download, press_enter_on }
import ./helpers/opening { open_pasted, open_plan }
import ./helpers/polders { dammed }
import ./helpers/shown { figures, text_of }

with test_tabs

test "the comparison counts the culverts that were added and removed, beside any earth" {
  tab = open_plan(dammed())
  expect text_of(tab, ".comparison header p, .verdict strong")
    == "3 culverts added, 1 culvert removed | 210 m³ less water"
  tab.click("Outlet A1")
  tab.click("Lower 10 cm")
  tab.reload()
  expect text_of(tab, ".comparison header p")
    == "1 cell, 10 m³ dug, 3 culverts added, 1 culvert removed"
}

test "a culvert drains a pond, and can be kept, removed, restored and undone" {
  tab = open_pasted("0 0.1 1.0 0.2 0.3")
  expect figures(tab, ".ponds") == "1 | C1 | 1.00 m | 200 m² | 150 m³"
  expect tab.count(css(".culverts")) == 0 and download(tab, "Culverts") == "from,to,drains_m2\n"
  add_culvert(tab, "B1", "D1")
  for step, name in ["outlet A1", "B1", "D1", "E1", "C1"] {
    tab.type("Step", "{step + 1}")
    expect text_of(tab, ".narration").starts_with("Took {name},")
  }

  expect text_of(tab, ".ponds header p") == "0 m³ on 0 m²"
  expect text_of(tab, ".heights text") == "0.00 | 0.10 | 1.00 | 0.20 | 0.30"
  expect text_of(tab, ".culverts th") == "From | To | Drains | Remove"
  expect figures(tab, ".culverts") == "D1 | B1 | 200 m²"
  verdict = ".comparison header p, .verdict strong"
  expect text_of(tab, verdict) == "1 culvert added | 150 m³ less water"
  expect figures(tab, ".pond-changes") == "1 drained | 150 m³ | 0 m³ | −150 m³"

  tab.click("Keep as the baseline")
  expect not tab.is_visible("What changed")
  tab.click("Remove D1 to B1")
  expect text_of(tab, verdict) == "1 culvert removed | 150 m³ more water"
    and tab.is_visible("Pause")
  tab.reload()
  expect text_of(tab, verdict) == "1 culvert removed | 150 m³ more water"
  tab.click("Restore the ground")
  expect figures(tab, ".culverts") == "D1 | B1 | 200 m²" and not tab.is_visible("What changed")
  tab.click("Undo")
  expect tab.count(css(".culverts")) == 0 and tab.is_visible("1 culvert removed")
}

test "a culvert does nothing to the cells that it passes under, and may join two outlets" {
  tab = open_pasted("0.9 0.9 0.1 0.9 0.9\n0.0 0.9 0.2 0.9 0.3\n0.9 0.9 0.4 0.9 0.9", outlets: [
    "C1", "A2",
  ])
  expect figures(tab, ".outlets") == "C1 | 0.10 m | 900 m² | A2 | 0.00 m | 600 m²"
  expect download(tab, "Water depths").lines()[1] == "0.00,0.00,0.00,0.00,0.60"
  expect text_of(tab, ".ponds header p") == "60 m³ on 100 m²"
  add_culvert(tab, "A2", "E2")
  expect text_of(tab, ".ponds header p") == "0 m³ on 0 m²"
  expect figures(tab, ".outlets") == "C1 | 0.10 m | 600 m² | A2 | 0.00 m | 900 m²"
  (levels, outlets) = (download(tab, "Filled levels"), download(tab, "Each cell's outlet"))
  expect outlets.lines()[1] == "A2,A2,C1,C1,A2"
  add_culvert(tab, "A2", "C1")
  expect download(tab, "Filled levels") == levels and download(tab, "Each cell's outlet") == outlets
  expect figures(tab, ".culverts") == "E2 | A2 | 300 m² | C1 | A2 | unused"
  expect text_of(tab, ".culverts header p") == "1 of 2 in use"
  expect download(tab, "Culverts") == "from,to,drains_m2\nE2,A2,300.00\nC1,A2,0.00\n"
  tab.click("Diagonal flow")
  expect figures(tab, ".outlets") == "C1 | 0.10 m | 800 m² | A2 | 0.00 m | 700 m²"
  expect figures(tab, ".culverts") == "E2 | A2 | 300 m² | C1 | A2 | unused"
}

test "a culvert in Reigerpolder moves land from one pumping station to the other" {
  tab = open_tab("/")
  add_culvert(tab, "O5", "AA5")
  expect text_of(tab, ".verdict span") == "91,525 m³ → 57,950 m³"
  expect figures(tab, ".pond-changes") == "1 drained | 33,575 m³ | 0 m³ | −33,575 m³"
  expect figures(tab, ".outlet-changes")
    == "AD5 | 45.25 ha | 67.25 ha | +22.00 ha | A12 | 89.75 ha | 67.75 ha | −22.00 ha"
  expect figures(tab, ".culverts") == "O5 | AA5 | 22 ha"
}

test "the table is the same in whichever order the culverts are added" {
  tab = open_pasted("0 0.2 0.9 0.2 0.9 0.2")
  pairs = [("A1", "F1"), ("D1", "F1"), ("A1", "D1")]
  for turn in each([0, 1, 2], [0, 2, 1], [1, 0, 2], [1, 2, 0], [2, 0, 1], [2, 1, 0]) {
    add_culvert(tab, pairs[turn].0, pairs[turn].1)
  }

  expect figures(tab, ".culverts") == "D1 | A1 | 200 m² | F1 | A1 | 100 m² | D1 | F1 | unused"
}

test "with no outlet every culvert is unused, and can still be removed" {
  tab = open_pasted("0 0.2 0.9 0.2", outlets: [])
  add_culvert(tab, "D1", "B1")
  add_culvert(tab, "C1", "A1")
  expect figures(tab, ".culverts") == "A1 | C1 | unused | B1 | D1 | unused"
  tab.click("Remove A1 to C1")
  expect figures(tab, ".culverts") == "B1 | D1 | unused"
}

test "a gap can be tied through a culvert, and the dam isn't dug with it" {
  tab = open_pasted("0 0.4 1.0 0.4 0.1")
  add_culvert(tab, "B1", "D1")
  expect figures(tab, ".pond-changes") == "1 smaller | 150 m³ | 30 m³ | −120 m³"
  tab.click("To the end")
  tab.click("Inspect")
  press_enter_on(tab, "E1")
  wait(1s)
  expect tab.is_visible("Step 3 of 5")
    and figures(tab, ".ponds") == "1 | D1 tied | 0.40 m | 100 m² | 30 m³"
  expect text_of(tab, ".ties p").ends_with("It's tied with B1, which holds the same level.")
  tab.click("Lower them together by 10 cm")
  expect figures(tab, ".ponds") == "1 | D1 tied | 0.30 m | 100 m² | 20 m³"
  expect text_of(tab, ".heights text") == "0.00 | 0.30 | 1.00 | 0.30 | 0.10"
  tab.click("Restore the ground")
  add_culvert(tab, "B1", "E1")
  expect figures(tab, ".ponds") == "1 | B1 | 0.40 m | 100 m² | 30 m³"
}

test "a culvert can make one pond of two" {
  tab = open_pasted("0 0.5 0.2 1.0 0.1")
  expect figures(tab, ".ponds")
    == "1 | D1 | 1.00 m | 100 m² | 90 m³ | 2 | B1 | 0.50 m | 100 m² | 30 m³"
  add_culvert(tab, "C1", "E1")
  expect figures(tab, ".ponds") == "1 | B1 | 0.50 m | 200 m² | 70 m³"
  expect figures(tab, ".pond-changes") == "1 + 2 merged | 120 m³ | 70 m³ | −50 m³"
  expect download(tab, "Water depths") == "0.00,0.00,0.30,0.00,0.40\n"
}
