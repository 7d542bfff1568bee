import test_tabs { css }

import ./page_tests/helpers/controls { click_cell }
import ./page_tests/helpers/opening { choose_example, open_pasted, open_two_hollows }
import ./page_tests/helpers/shown { drawn, figures, text_of }

with test_tabs

test "lowering a gap replays the search, and the pond falls with it" {
  tab = open_two_hollows()
  click_cell(tab, "D3")
  tab.click("Lower 25 cm")
  expect tab.is_visible("Step 0 of 40") and tab.is_visible("Pause")
  expect figures(tab, ".ponds").starts_with("1 | C4 | −1.05 m | 500 m² | 95 m³ | 2")
  expect drawn(tab, ".lowered") == "M41 61h18v18h-18z"
}

test "each click of a tool is one step to undo" {
  tab = open_two_hollows()
  tab.type("Lower or raise by", "by 10 cm")
  tab.click("Lower")
  click_cell(tab, "C4")
  click_cell(tab, "C4")
  tab.click("Raise")
  click_cell(tab, "F2")
  expect text_of(tab, ".ponds header p") == "300 m³ on 800 m²"
  tab.click("Undo")
  tab.click("Undo")
  expect text_of(tab, ".ponds header p") == "320 m³ on 800 m²"
  tab.click("Redo")
  expect text_of(tab, ".ponds header p") == "270 m³ on 800 m²"
}

test "a height can be typed, and a bad or unfinished one changes nothing" {
  tab = open_two_hollows()
  click_cell(tab, "F2")
  tab.type("Ground (m)", "laag")
  tab.click("Set")
  expect tab.is_visible(css(".inspector .danger")) and tab.is_visible("Step 40 of 40")
  click_cell(tab, "C4")
  expect tab.value("Ground (m)") == "−0.80" and not tab.is_visible(css(".inspector .danger"))
  tab.type("Ground (m)", "-0,9")
  tab.press("enter")
  expect tab.value("Ground (m)") == "−0.90"
  expect text_of(tab, ".ponds header p") == "320 m³ on 800 m²"
}

test "Undo brings back a polder that was replaced, whatever is selected" {
  tab = open_two_hollows()
  choose_example(tab, "Reigerpolder")
  tab.click("Outlet A12")
  tab.click("Undo")
  expect text_of(tab, ".ponds header p") == "370 m³ on 800 m²"
  expect tab.count(css(".inspector")) == 0
}

test "with no outlet the page asks for one, and offers the edge" {
  tab = open_two_hollows()
  tab.click("Outlet")
  click_cell(tab, "A3")
  expect tab.is_visible("Where does the water leave?") and tab.count(css(".player")) == 0
  tab.click("Use the lowest edge cell")
  expect figures(tab, ".outlets") == "A3 | −2.00 m | 4,000 m²"
  tab.click("Undo")
  tab.click("Use the whole edge")
  expect tab.count(css(".map .outlet-pin")) == 22
  expect text_of(tab, ".outlets header p") == "4,000 m² drained, of 4,000 m²"
}

test "the comparison has the volumes from before and after" {
  tab = open_two_hollows()
  tab.click("Lower")
  click_cell(tab, "F2")
  tab.click("Raise")
  tab.type("Lower or raise by", "by 5 cm")
  click_cell(tab, "C4")
  expect text_of(tab, ".comparison header p") == "2 cells, 25 m³ dug, 5 m³ added"
  expect text_of(tab, ".verdict > *") == "35 m³ less water | 370 m³ → 335 m³"
  expect figures(tab, ".pond-changes")
    == "1 larger | 220 m³ | 245 m³ | +25 m³ | 2 smaller | 150 m³ | 90 m³ | −60 m³"
  expect tab.is_visible("Each outlet drains as much land as before.")

  // Only G4 has come out of the water.
  expect drawn(tab, ".dried") == "M120 70l10 -10m10 0l-20 20m10 0l10 -10"
}

test "digging out a second outlet drains a pond, and takes land from the first" {
  tab = open_two_hollows()
  tab.click("Outlet")
  click_cell(tab, "H3")
  expect figures(tab, ".outlets") == "A3 | −2.00 m | 3,900 m² | H3 | 0.50 m | 100 m²"
  tab.type("Ground (m)", "-1.5")
  tab.press("enter")

  // H3 now gets columns F to H, apart from F5. E4 reaches that at -0.70 m, before G4 can at -0.60.
  expect figures(tab, ".outlet-changes")
    == "A3 | 3,900 m² | 2,600 m² | −1,300 m² | H3 | 100 m² | 1,400 m² | +1,300 m²"
  expect figures(tab, ".pond-changes") == "2 drained | 150 m³ | 0 m³ | −150 m³"
  tab.click("To the end")
  expect drawn(tab, ".divides") == "M100 0v20M100 20v20M100 40v20M100 60v20M100 80h20M120 80v20"
}

test "earthworks can become the baseline, or be taken back" {
  tab = open_two_hollows()
  tab.click("Pond 1")
  tab.click("Lower 25 cm")
  tab.click("Keep as the baseline")
  expect not tab.is_visible("What changed")
  tab.click("Lower 25 cm")
  expect text_of(tab, ".verdict span") == "245 m³ → 170 m³" and tab.is_visible("What changed")
  tab.click("Restore the ground")
  expect text_of(tab, ".ponds header p") == "245 m³ on 800 m²"
}

test "digging a pond's bed only makes room for more water" {
  tab = open_two_hollows()
  tab.click("Lower")
  click_cell(tab, "D3")
  expect text_of(tab, ".verdict > *") == "25 m³ more water | 370 m³ → 395 m³"
}

test "Undo goes back 200 steps, and no further" {
  set_time_limit(480s)
  tab = open_pasted("0 3.00 0.50")
  tab.type("Lower or raise by", "by 1 cm")
  tab.click("Lower")
  tab.press_in("Polder map", "right")
  for _ in 0..201 { tab.press("enter") }
  expect text_of(tab, ".verdict span") == "250 m³ → 49 m³"
  for _ in 0..199 { tab.click("Undo") }
  expect tab.is_enabled("Undo")
  tab.click("Undo")
  expect tab.is_disabled("Undo") and text_of(tab, ".verdict span") == "250 m³ → 249 m³"
}
