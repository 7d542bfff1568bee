// "Keep as the baseline" and "Restore the ground".
import test_tabs

import ./helpers/controls { press_enter_on }
import ./helpers/opening { open_pasted, open_two_hollows }
import ./helpers/shown { figures, text_of }

with test_tabs

test "earthworks can become the baseline, or be taken back" {
  tab = open_two_hollows()
  tab.click("Pond 1")
  tab.click("Lower 25 cm")
  tab.click("Keep as the baseline")
  expect not tab.is_visible("What changed")
  tab.click("Lower 25 cm")
  expect text_of(tab, ".verdict span") == "245 m³ → 170 m³" and tab.is_visible("What changed")
  tab.click("Restore the ground")
  expect text_of(tab, ".ponds header p") == "245 m³ on 800 m²"
}

test "a new baseline numbers the ponds afresh, and Undo brings back the earlier numbers" {
  tab = open_pasted("0 0.30 0.10 0.90 0.40")
  press_enter_on(tab, "D1")
  tab.type("Ground (m)", "0.50")
  tab.click("Set")
  (at_b1, at_d1) = ("B1 | 0.30 m | 100 m² | 20 m³", "D1 | 0.50 m | 100 m² | 10 m³")
  expect figures(tab, ".ponds") == "1 | {at_d1} | 2 | {at_b1}"
  tab.click("Keep as the baseline")
  expect figures(tab, ".ponds") == "1 | {at_b1} | 2 | {at_d1}"
  tab.click("Undo")
  expect figures(tab, ".ponds") == "1 | {at_d1} | 2 | {at_b1}"
  expect text_of(tab, ".verdict strong") == "40 m³ less water"
}
