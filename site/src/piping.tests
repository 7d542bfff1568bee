// Culverts, as earthworks that are listed, compared and saved.
import json
import test_tabs { css, open_blank_tab, open_tab }

import ./page_tests/helpers/controls { add_culvert, download }
import ./page_tests/helpers/opening { choose_example, open_pasted, open_plan }
import ./page_tests/helpers/saves { saved_plan }
import ./page_tests/helpers/shown { figures, text_of }
import ./rules/plan { Plan }
import ./rules/sketches { culverts_of, strip, with_culverts }

with test_tabs

// Three culverts have been added to its baseline's two, and one of those has been removed.
fn dammed() -> Plan {
  survey = with_culverts(strip([0, 10, 100, 20, 30, 40], [0]), [(2, 4), (2, 5)])
  culverts = culverts_of(survey.grid, [(2, 4), (1, 3), (1, 4), (3, 5)])
  Plan { ..Plan("Dam", survey, 10.0), culverts }
}

test "the comparison counts the culverts that were added and removed, beside any earth" {
  tab = open_plan(dammed())
  expect text_of(tab, ".comparison header p, .verdict strong")
    == "3 culverts added, 1 culvert removed | 210 m³ less water"
  tab.click("Outlet A1")
  tab.click("Lower 10 cm")
  tab.reload()
  expect text_of(tab, ".comparison header p")
    == "1 cell, 10 m³ dug, 3 culverts added, 1 culvert removed"
}

test "a polder keeps both sets of culverts among Your polders, and an example has none" {
  tab = open_plan(dammed())
  choose_example(tab, "Two hollows")
  expect text_of(tab, ".ponds header p") == "370 m³ on 800 m²"
  tab.reload()
  tab.click("Your polders")
  tab.click("Dam 6 × 1 cells, 0 changed, 1 outlet, 4 culverts")
  expect saved_plan(tab) == dammed()
}

test "polders that were saved before there were culverts open with none" {
  survey = `{"grid":{"columns":3,"rows":1,"joins_corners":true},"ground":[0,50,10],"is_outlet":[true,false,false]}`
  plan = `{"name":"Old","cell_width":10,"survey":` + survey + `,"ground":[0,40,10]}`
  tab = open_blank_tab()
  tab.store(:local, "plan", plan)
  tab.store(:local, "shelf", `{"plans":[` + plan + `]}`)
  tab.visit("/")
  expect text_of(tab, ".comparison header p, .verdict span") == "1 cell, 10 m³ dug | 40 m³ → 30 m³"
  tab.click("Your polders")
  expect text_of(tab, "[role=menuitem]") == "Old 3 × 1 cells, 1 changed, 1 outlet"
}

test "a saved polder with a culvert that can't be there gives way to the example" {
  (good, bad) = each(
    (`"first":3,"second":5`, `"first":3,"second":6`),
    (`"first":3,"second":5`, `"first":3,"second":4`),
    (`"first":3,"second":5`, `"first":1,"second":3`),
    (`"first":2,"second":5`, `"first":5,"second":2`),
  )

  tab = open_blank_tab()
  tab.store(:local, "plan", json.encode(dammed()).replace(good, bad))
  tab.visit("/")
  expect text_of(tab, ".map-title h2") == "Reigerpolder"
}

test "a culvert drains a pond, and can be kept, removed, restored and undone" {
  tab = open_pasted("0 0.1 1.0 0.2 0.3")
  expect figures(tab, ".ponds") == "1 | C1 | 1.00 m | 200 m² | 150 m³"
  expect tab.count(css(".culverts")) == 0 and download(tab, "Culverts") == "from,to,drains_m2\n"
  add_culvert(tab, "B1", "D1")
  for step, name in ["outlet A1", "B1", "D1", "E1", "C1"] {
    tab.type("Step", "{step + 1}")
    expect text_of(tab, ".narration").starts_with("Took {name},")
  }

  expect text_of(tab, ".ponds header p") == "0 m³ on 0 m²"
  expect text_of(tab, ".heights text") == "0.00 | 0.10 | 1.00 | 0.20 | 0.30"
  expect text_of(tab, ".culverts th") == "From | To | Drains | Remove"
  expect figures(tab, ".culverts") == "D1 | B1 | 200 m²"
  verdict = ".comparison header p, .verdict strong"
  expect text_of(tab, verdict) == "1 culvert added | 150 m³ less water"
  expect figures(tab, ".pond-changes") == "1 drained | 150 m³ | 0 m³ | −150 m³"

  tab.click("Keep as the baseline")
  expect not tab.is_visible("What changed")
  tab.click("Remove D1 to B1")
  expect text_of(tab, verdict) == "1 culvert removed | 150 m³ more water"
    and tab.is_visible("Pause")
  tab.reload()
  expect text_of(tab, verdict) == "1 culvert removed | 150 m³ more water"
  tab.click("Restore the ground")
  expect figures(tab, ".culverts") == "D1 | B1 | 200 m²" and not tab.is_visible("What changed")
  tab.click("Undo")
  expect tab.count(css(".culverts")) == 0 and tab.is_visible("1 culvert removed")
}

test "a culvert does nothing to the cells that it passes under, and may join two outlets" {
  tab = open_pasted("0.9 0.9 0.1 0.9 0.9\n0.0 0.9 0.2 0.9 0.3\n0.9 0.9 0.4 0.9 0.9", outlets: [
    "C1", "A2",
  ])
  expect figures(tab, ".outlets") == "C1 | 0.10 m | 900 m² | A2 | 0.00 m | 600 m²"
  expect download(tab, "Water depths").lines()[1] == "0.00,0.00,0.00,0.00,0.60"
  expect text_of(tab, ".ponds header p") == "60 m³ on 100 m²"
  add_culvert(tab, "A2", "E2")
  expect text_of(tab, ".ponds header p") == "0 m³ on 0 m²"
  expect figures(tab, ".outlets") == "C1 | 0.10 m | 600 m² | A2 | 0.00 m | 900 m²"
  (levels, outlets) = (download(tab, "Filled levels"), download(tab, "Each cell's outlet"))
  expect outlets.lines()[1] == "A2,A2,C1,C1,A2"
  add_culvert(tab, "A2", "C1")
  expect download(tab, "Filled levels") == levels and download(tab, "Each cell's outlet") == outlets
  expect figures(tab, ".culverts") == "E2 | A2 | 300 m² | C1 | A2 | unused"
  expect text_of(tab, ".culverts header p") == "1 of 2 in use"
  expect download(tab, "Culverts") == "from,to,drains_m2\nE2,A2,300.00\nC1,A2,0.00\n"
  tab.click("Diagonal flow")
  expect figures(tab, ".outlets") == "C1 | 0.10 m | 800 m² | A2 | 0.00 m | 700 m²"
  expect figures(tab, ".culverts") == "E2 | A2 | 300 m² | C1 | A2 | unused"
}

test "a culvert in Reigerpolder moves land from one pumping station to the other" {
  tab = open_tab("/")
  add_culvert(tab, "O5", "AA5")
  expect text_of(tab, ".verdict span") == "91,525 m³ → 57,950 m³"
  expect figures(tab, ".pond-changes") == "1 drained | 33,575 m³ | 0 m³ | −33,575 m³"
  expect figures(tab, ".outlet-changes")
    == "AD5 | 45.25 ha | 67.25 ha | +22.00 ha | A12 | 89.75 ha | 67.75 ha | −22.00 ha"
  expect figures(tab, ".culverts") == "O5 | AA5 | 22 ha"
}

test "the table is the same in whichever order the culverts are added" {
  tab = open_pasted("0 0.2 0.9 0.2 0.9 0.2")
  pairs = [("A1", "F1"), ("D1", "F1"), ("A1", "D1")]
  for turn in each([0, 1, 2], [0, 2, 1], [1, 0, 2], [1, 2, 0], [2, 0, 1], [2, 1, 0]) {
    add_culvert(tab, pairs[turn].0, pairs[turn].1)
  }

  expect figures(tab, ".culverts") == "D1 | A1 | 200 m² | F1 | A1 | 100 m² | D1 | F1 | unused"
}

test "with no outlet every culvert is unused, and can still be removed" {
  tab = open_pasted("0 0.2 0.9 0.2", outlets: [])
  add_culvert(tab, "D1", "B1")
  add_culvert(tab, "C1", "A1")
  expect figures(tab, ".culverts") == "A1 | C1 | unused | B1 | D1 | unused"
  tab.click("Remove A1 to C1")
  expect figures(tab, ".culverts") == "B1 | D1 | unused"
}
