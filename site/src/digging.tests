import test_tabs { css, role, wait }

import ./views/visits { click_cell, drawn, figures, open_two_hollows, text_of }

with test_tabs

test "lowering a gap replays the search, and the pond falls with it" {
  tab = open_two_hollows()
  click_cell(tab, "D3")
  tab.click("Lower 25 cm")
  expect tab.is_visible("Step 0 of 40") and tab.is_visible("Pause")
  expect figures(tab, ".ponds").starts_with("1 | C4 | −1.05 m | 500 m² | 95 m³ | 2")
  expect drawn(tab, ".lowered") == "M41 61h18v18h-18z"
}

test "each click of a tool is one step to undo" {
  tab = open_two_hollows()
  tab.type("Lower or raise by", "by 10 cm")
  tab.click("Lower")
  click_cell(tab, "C4")
  click_cell(tab, "C4")
  tab.click("Raise")
  click_cell(tab, "F2")
  expect text_of(tab, ".ponds header p") == "300 m³ on 800 m²"
  tab.click("Undo")
  tab.click("Undo")
  expect text_of(tab, ".ponds header p") == "320 m³ on 800 m²"
  tab.click("Redo")
  expect text_of(tab, ".ponds header p") == "270 m³ on 800 m²"
}

test "a height can be typed, and a bad or unfinished one changes nothing" {
  tab = open_two_hollows()
  click_cell(tab, "F2")
  tab.type("Ground (m)", "laag")
  tab.click("Set")
  expect tab.is_visible(css(".inspector .danger")) and tab.is_visible("Step 40 of 40")
  click_cell(tab, "C4")
  expect tab.value("Ground (m)") == "−0.80" and not tab.is_visible(css(".inspector .danger"))
  tab.type("Ground (m)", "-0,9")
  tab.press("enter")
  expect tab.value("Ground (m)") == "−0.90"
  expect text_of(tab, ".ponds header p") == "320 m³ on 800 m²"
}

test "Undo brings back a polder that was replaced, whatever is selected" {
  tab = open_two_hollows()
  tab.click("Examples")
  tab.click("Reigerpolder")
  tab.click("Outlet A12")
  tab.click("Undo")
  expect text_of(tab, ".ponds header p") == "370 m³ on 800 m²"
  expect tab.count(css(".inspector")) == 0
}

test "with no outlet the page asks for one, and offers the edge" {
  tab = open_two_hollows()
  tab.click("Outlet")
  click_cell(tab, "A3")
  expect tab.is_visible("Where does the water leave?") and tab.count(css(".player")) == 0
  tab.click("Use the lowest edge cell")
  expect figures(tab, ".outlets") == "A3 | −2.00 m | 4,000 m²"
  tab.click("Undo")
  tab.click("Use the whole edge")
  expect tab.count(css(".map .outlet-pin")) == 22
  expect text_of(tab, ".outlets header p") == "4,000 m² drained, of 4,000 m²"
}
