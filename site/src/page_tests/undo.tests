// Undo and Redo.
import test_tabs { css }

import ../rules/plan { Plan }
import ../rules/sketches { strip }
import ./helpers/controls { click_cell, move_cursor_to }
import ./helpers/opening { choose_example, open_pasted, open_plan, open_two_hollows, paste_polder }
import ./helpers/shown { text_of }

with test_tabs

test "each click of a tool is one step to undo" {
  tab = open_two_hollows()
  tab.type("Lower or raise by", "by 10 cm")
  tab.click("Lower")
  click_cell(tab, "C4")
  click_cell(tab, "C4")
  tab.click("Raise")
  click_cell(tab, "F2")
  expect text_of(tab, ".ponds header p") == "300 m³ on 800 m²"
  tab.click("Undo")
  tab.click("Undo")
  expect text_of(tab, ".ponds header p") == "320 m³ on 800 m²"
  tab.click("Redo")
  expect text_of(tab, ".ponds header p") == "270 m³ on 800 m²"
}

test "Undo brings back a polder that was replaced, whatever is selected" {
  tab = open_two_hollows()
  choose_example(tab, "Reigerpolder")
  tab.click("Outlet A12")
  tab.click("Undo")
  expect text_of(tab, ".ponds header p") == "370 m³ on 800 m²"
  expect tab.count(css(".inspector")) == 0
}

test "Undo goes back 200 steps, and no further" {
  set_time_limit(480s)
  tab = open_pasted("0 3.00 0.50")
  tab.type("Lower or raise by", "by 1 cm")
  tab.click("Lower")
  tab.press_in("Polder map", "right")
  for _ in 0..201 { tab.press("enter") }
  expect text_of(tab, ".verdict span") == "250 m³ → 49 m³"
  for _ in 0..199 { tab.click("Undo") }
  expect tab.is_enabled("Undo")
  tab.click("Undo")
  expect tab.is_disabled("Undo") and text_of(tab, ".verdict span") == "250 m³ → 249 m³"
}

test "an edit that changes nothing, or goes past the lowest height, leaves nothing to undo" {
  tab = open_plan(Plan("Pit", strip([0, -49_995], [0]), 20.0))
  move_cursor_to(tab, "B1")
  tab.click("Lower 10 cm")
  expect tab.is_disabled("Set")
  tab.type("Ground (m)", "-499,950")
  tab.click("Set")
  expect tab.value("Ground (m)") == "−499.95" and tab.is_disabled("Set")
  expect tab.is_disabled("Undo") and text_of(tab, ".step-count") == "Step 2 of 2"
}

test "the selection is dropped by opening a polder, and by an Undo to another shape" {
  tab = open_plan(Plan("Slope", strip([0, 10], [0]), 20.0))
  tab.click("Outlet A1")
  (heights, is_same_shape) = each(("1 2", true), ("1 2 3", false), ("1 2\n3 4", false))
  paste_polder(tab, heights)
  expect tab.count(css(".cursor")) == 0
  tab.press_in("Polder map", "down")
  tab.click("Undo")
  expect (tab.count(css(".cursor")) == 1) == is_same_shape
}
