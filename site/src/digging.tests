import test_tabs

import ./page_tests/helpers/controls { click_cell }
import ./page_tests/helpers/opening { open_two_hollows }
import ./page_tests/helpers/shown { drawn, figures, text_of }

with test_tabs

test "the comparison has the volumes from before and after" {
  tab = open_two_hollows()
  tab.click("Lower")
  click_cell(tab, "F2")
  tab.click("Raise")
  tab.type("Lower or raise by", "by 5 cm")
  click_cell(tab, "C4")
  expect text_of(tab, ".comparison header p") == "2 cells, 25 m³ dug, 5 m³ added"
  expect text_of(tab, ".verdict > *") == "35 m³ less water | 370 m³ → 335 m³"
  expect figures(tab, ".pond-changes")
    == "1 larger | 220 m³ | 245 m³ | +25 m³ | 2 smaller | 150 m³ | 90 m³ | −60 m³"
  expect tab.is_visible("Each outlet drains as much land as before.")

  // Only G4 has come out of the water.
  expect drawn(tab, ".dried") == "M120 70l10 -10m10 0l-20 20m10 0l10 -10"
}

test "digging a pond's bed only makes room for more water" {
  tab = open_two_hollows()
  tab.click("Lower")
  click_cell(tab, "D3")
  expect text_of(tab, ".verdict > *") == "25 m³ more water | 370 m³ → 395 m³"
}
