// The whole page at once. The tests of each feature are in page_tests/.
import test_tabs { open_tab, wait }

import ./page_tests/helpers/controls { click_cell }
import ./page_tests/helpers/opening { open_two_hollows }
import ./page_tests/helpers/shown { figures, text_of }

with test_tabs

test "the example in README.md runs as shown" {
  tab = open_tab("/")
  tab.click("Paste heights")
  dike = "0.90 0.90 0.90 0.90 0.90"
  tab.type("Heights, a line for each row", "{dike}\n0.00 0.50 0.20 0.10 0.90\n{dike}")
  tab.type("Cell width (m)", "10")
  tab.click("Use these heights")
  expect tab.is_visible("Where does the water leave?")
  click_cell(tab, "A2")
  wait(4s)
  expect tab.is_visible("Step 15 of 15")
  expect figures(tab, ".ponds") == "1 | B2 | 0.50 m | 200 m² | 70 m³"
  tab.click("Inspect")
  click_cell(tab, "D2")
  wait(1s)
  expect tab.is_visible("Step 2 of 15") and text_of(tab, ".inspector h2") == "Pond 1 spills at B2"
  tab.click("Lower 10 cm")
  expect tab.is_visible("Pause")
  expect text_of(tab, ".comparison header p, .verdict strong")
    == "1 cell, 10 m³ dug | 20 m³ less water"
  expect figures(tab, ".pond-changes") == "1 smaller | 70 m³ | 50 m³ | −20 m³"
}

test "the page survives being used at random" {
  set_time_limit(240s)
  open_two_hollows().run_random_steps(80)
}
