import test_tabs { wait }

import ./views/visits { open_two_hollows, text_of }

with test_tabs

test "a gap can be found and lowered with the keys alone" {
  tab = open_two_hollows()
  tab.focus("Polder map")
  for key in ["down", "up", "left", "down", "right", "right", "right"] { tab.press(key) }
  expect tab.is_visible("D2 lies under pond 1")
  tab.press("enter")
  wait(1s)
  tab.press(".")
  expect tab.is_visible("Step 6 of 40")
  tab.press("l")
  tab.press("enter")
  expect text_of(tab, ".verdict strong") == "125 m³ less water"
  tab.press("ctrl+z")
  expect text_of(tab, ".ponds header p") == "370 m³ on 800 m²"
}

test "shortcuts leave a field its keys" {
  tab = open_two_hollows()
  tab.click("Outlet A3")
  tab.press_in("Ground (m)", ",")
  expect tab.is_visible("Step 40 of 40")
  tab.press_in("Polder map", ",")
  expect tab.is_visible("Step 39 of 40")
  tab.press("?")
  expect tab.is_visible("Play or pause")
}
