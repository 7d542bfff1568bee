// Clicking a pond to rewind to its gap, and watching it fill.
import test_tabs { css, wait }

import ../rules/sketches { rough_plan, studied }
import ../views/paths { squared_cells }
import ./helpers/controls { click_cell, press_enter_on }
import ./helpers/opening { open_plan, open_two_hollows }
import ./helpers/shown { drawn, text_of }

with test_tabs

test "clicking a pond rewinds to the gap that set its level" {
  tab = open_two_hollows()
  click_cell(tab, "G4")
  wait(1s)
  expect tab.is_visible("Step 12 of 40") and tab.is_visible("Pond 2 spills at F2")
  expect text_of(tab, ".facts dd") == "−0.50 m | 150 m³ | 90 cm"
  tab.click("Watch it fill")
  wait(2s)
  expect tab.is_visible("Step 15 of 40") and tab.is_visible("Play")
  tab.click("Rewind to the gap")
  wait(1s)
  expect tab.is_visible("Step 12 of 40")
}

test "a second pond can be chosen in the middle of a rewind" {
  tab = open_two_hollows()
  tab.click("Pond 1")
  wait(200ms)
  tab.click("Pond 2")
  wait(1s)
  expect tab.is_visible("Step 12 of 40")
}

test "a click on dry land, or on a hollow that hasn't filled yet, only selects" {
  tab = open_two_hollows()
  tab.type("Step", "3")
  click_cell(tab, "B2")
  expect tab.is_visible("B2 stays dry")
  click_cell(tab, "G2")
  wait(1s)
  expect tab.is_visible("G2 lies under pond 2") and tab.is_visible("Step 3 of 40")
  expect text_of(tab, ".facts dd") == "−0.50 m | 150 m³ | 50 cm"
  tab.click("Deselect")
  expect tab.count(css(".inspector")) == 0
}

test "a second click on a pond leaves its gap selected, though the water has been wound away" {
  tab = open_two_hollows()
  click_cell(tab, "G4")
  wait(1s)
  click_cell(tab, "G4")
  expect tab.is_visible("Pond 2 spills at F2")
}

test "each wet cell, and each pond's row, rewinds to the step that took its gap" {
  set_time_limit(120s)
  plan = rough_plan(each(1, 8))
  (tab, study, grid) = (open_plan(plan), studied(plan), plan.baseline.grid)
  tab.set_frame_rate(4)
  for place, pond in study.after.ponds {
    for cell in [none] + pond.cells.map(wet => some(wet)) {
      if cell is some(wet) {
        press_enter_on(tab, grid.name_of(wet))
      } else {
        tab.click("Pond {study.names[place]}")
      }

      wait(1s)
      expect squared_cells(grid, drawn(tab, ".latest")) == [pond.gap]
      expect squared_cells(grid, drawn(tab, ".cursor")) == [pond.gap]
      tab.click("To the end")
    }
  }
}

test "watching a pond fill plays from its gap to its last cell" {
  plan = rough_plan(each(1, 8))
  (tab, study) = (open_plan(plan), studied(plan))
  flood = study.after.flood
  tab.set_frame_rate(4)
  for place, pond in study.after.ponds {
    tab.click("Pond {study.names[place]}")
    tab.click("Watch it fill")
    expect tab.value("Step").to_int() == flood.step_of(pond.gap)
    wait(5s)
    expect tab.value("Step").to_int() == pond.cells.map(cell => flood.step_of(cell)).max()
  }
}
