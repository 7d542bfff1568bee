import test_tabs { wait }

import ./views/visits { open_two_hollows, text_of }

with test_tabs

test "a gap can be found and lowered with the keys alone" {
  tab = open_two_hollows()
  tab.focus("Polder map")
  for key in ["down", "up", "left", "down", "right", "right", "right"] { tab.press(key) }
  expect tab.is_visible("D2 lies under pond 1")
  tab.press("enter")
  wait(1s)
  tab.press(".")
  expect tab.is_visible("Step 6 of 40")
  tab.press("l")
  tab.press("enter")
  expect text_of(tab, ".verdict strong") == "125 m³ less water"
  tab.press("ctrl+z")
  expect text_of(tab, ".ponds header p") == "370 m³ on 800 m²"
}

test "shortcuts leave a field its keys" {
  tab = open_two_hollows()
  tab.click("Outlet A3")
  tab.press_in("Ground (m)", ",")
  expect tab.is_visible("Step 40 of 40")
  tab.press_in("Polder map", ",")
  expect tab.is_visible("Step 39 of 40")
  tab.press("?")
  expect tab.is_visible("Play or pause")
}

test "the cursor stops at the map's edge, and leaves the browser's own keys alone" {
  tab = open_two_hollows()
  tab.click("Outlet A3")
  for (key, title) in [
    ("left", "A3 is an outlet"),
    ("up", "A2 stays dry"),
    ("right", "B2 stays dry"),
    ("alt+left", "B2 stays dry"),
    ("ctrl+left", "B2 stays dry"),
    ("meta+left", "B2 stays dry"),
    ("left", "A2 stays dry"),
    ("escape", ""),
  ] {
    tab.press_in("Polder map", key)
    expect text_of(tab, ".inspector h2") == title
  }
}

test "the replay's keys stay within the search" {
  tab = open_two_hollows()
  for (key, step) in [(".", "40"), ("s", "0"), (",", "0"), (".", "1"), ("e", "40"), ("p", "0")] {
    tab.press_in("Polder map", key)
    expect tab.value("Step") == step and tab.is_visible("Pause") == (key == "p")
  }
}

test "there's a key for each tool, for the heights and for Redo" {
  tab = open_two_hollows()
  for (key, tool) in [
    ("l", "Lower"), ("r", "Raise"), ("o", "Outlet"), ("c", "Culvert"), ("i", "Inspect"),
  ] {
    tab.press_in("Polder map", key)
    expect text_of(tab, ".toolbar [aria-pressed=true]") == tool
  }

  tab.press("ctrl+z")
  expect text_of(tab, ".map-title h2") == "Reigerpolder" and not tab.is_checked("Heights")
  tab.press("ctrl+shift+z")
  expect text_of(tab, ".map-title h2") == "Two hollows" and tab.is_checked("Heights")
  tab.press("h")
  expect not tab.is_checked("Heights")
}

test "the help opens and closes" {
  tab = open_two_hollows()
  tab.click("Help")
  expect tab.is_visible("The frontier starts as the outlets.")
  if each(true, false) { tab.click("Close") } else { tab.press("escape") }
  expect not tab.is_visible("The frontier starts as the outlets.")
}
