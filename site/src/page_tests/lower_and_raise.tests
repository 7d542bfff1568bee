// Changing a cell's height.
import test_tabs { css }

import ./helpers/controls { click_cell }
import ./helpers/opening { open_two_hollows }
import ./helpers/shown { drawn, figures, text_of }

with test_tabs

test "lowering a gap replays the search, and the pond falls with it" {
  tab = open_two_hollows()
  click_cell(tab, "D3")
  tab.click("Lower 25 cm")
  expect tab.is_visible("Step 0 of 40") and tab.is_visible("Pause")
  expect figures(tab, ".ponds").starts_with("1 | C4 | −1.05 m | 500 m² | 95 m³ | 2")
  expect drawn(tab, ".lowered") == "M41 61h18v18h-18z"
}

test "a height can be typed, and a bad or unfinished one changes nothing" {
  tab = open_two_hollows()
  click_cell(tab, "F2")
  tab.type("Ground (m)", "laag")
  tab.click("Set")
  expect tab.is_visible(css(".inspector .danger")) and tab.is_visible("Step 40 of 40")
  click_cell(tab, "C4")
  expect tab.value("Ground (m)") == "−0.80" and not tab.is_visible(css(".inspector .danger"))
  tab.type("Ground (m)", "-0,9")
  tab.press("enter")
  expect tab.value("Ground (m)") == "−0.90"
  expect text_of(tab, ".ponds header p") == "320 m³ on 800 m²"
}
