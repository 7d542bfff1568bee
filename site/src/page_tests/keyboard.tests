// The shortcuts, the map's cursor and the help.
import test_tabs { BoundingBox, css, open_tab, wait }

import ./helpers/opening { choose_example, open_two_hollows }
import ./helpers/shown { text_of }

with test_tabs

test "a gap can be found and lowered with the keys alone" {
  tab = open_two_hollows()
  tab.focus("Polder map")
  for key in ["down", "up", "left", "down", "right", "right", "right"] { tab.press(key) }
  expect tab.is_visible("D2 lies under pond 1")
  tab.press("enter")
  wait(1s)
  tab.press(".")
  expect tab.is_visible("Step 6 of 40")
  tab.press("l")
  tab.press("enter")
  expect text_of(tab, ".verdict strong") == "125 m³ less water"
  tab.press("ctrl+z")
  expect text_of(tab, ".ponds header p") == "370 m³ on 800 m²"
}

test "shortcuts leave a field its keys" {
  tab = open_two_hollows()
  tab.click("Outlet A3")
  tab.press_in("Ground (m)", ",")
  expect tab.is_visible("Step 40 of 40")
  tab.press_in("Polder map", ",")
  expect tab.is_visible("Step 39 of 40")
  tab.press("?")
  expect tab.is_visible("Play or pause")
}

test "the cursor stops at the map's edge, and leaves the browser's own keys alone" {
  tab = open_two_hollows()
  tab.click("Outlet A3")
  for (key, title) in [
    ("left", "A3 is an outlet"),
    ("up", "A2 stays dry"),
    ("right", "B2 stays dry"),
    ("alt+left", "B2 stays dry"),
    ("ctrl+left", "B2 stays dry"),
    ("meta+left", "B2 stays dry"),
    ("left", "A2 stays dry"),
    ("escape", ""),
  ] {
    tab.press_in("Polder map", key)
    expect text_of(tab, ".inspector h2") == title
  }
}

test "the replay's keys stay within the search" {
  tab = open_two_hollows()
  for (key, step) in [(".", "40"), ("s", "0"), (",", "0"), (".", "1"), ("e", "40"), ("p", "0")] {
    tab.press_in("Polder map", key)
    expect tab.value("Step") == step and tab.is_visible("Pause") == (key == "p")
  }
}

test "there's a key for each tool, for the heights and for Redo" {
  tab = open_two_hollows()
  for (key, tool) in [
    ("l", "Lower"), ("r", "Raise"), ("o", "Outlet"), ("c", "Culvert"), ("i", "Inspect"),
  ] {
    tab.press_in("Polder map", key)
    expect text_of(tab, ".toolbar [aria-pressed=true]") == tool
  }

  tab.press("ctrl+z")
  expect text_of(tab, ".map-title h2") == "Reigerpolder" and not tab.is_checked("Heights")
  tab.press("ctrl+shift+z")
  expect text_of(tab, ".map-title h2") == "Two hollows" and tab.is_checked("Heights")
  tab.press("h")
  expect not tab.is_checked("Heights")
}

test "the help opens and closes" {
  tab = open_two_hollows()
  tab.click("Help")
  expect tab.is_visible("The frontier starts as the outlets.")
  if each(true, false) { tab.click("Close") } else { tab.press("escape") }
  expect not tab.is_visible("The frontier starts as the outlets.")
}

// Whether all of one box is inside another, to within a pixel.
fn is_within(inner: BoundingBox, outer: BoundingBox) -> Bool {
  outer.x - 1.0 <= inner.x
    and outer.y - 1.0 <= inner.y
    and inner.x + inner.width <= outer.x + outer.width + 1.0
    and inner.y + inner.height <= outer.y + outer.height + 1.0
}

test "a map that scrolls follows the cursor both ways" {
  set_time_limit(240s)
  tab = open_tab("/")
  tab.resize(1440, 900)
  choose_example(tab, "Kreekrugpolder")
  tab.click("To the end")
  tab.click("Heights")
  tab.press_in("Polder map", "down")
  expect text_of(tab, ".inspector h2").starts_with("A1 ")
  start = tab.bounding_box("Polder map")
  for _ in 0..49 { tab.press("right") }
  for _ in 0..29 { tab.press("down") }
  expect text_of(tab, ".inspector h2").starts_with("AX30 ")
  (end, cursor) = (tab.bounding_box("Polder map"), tab.bounding_box(css("#cursor")))
  expect end.x < start.x and end.y < start.y
  expect is_within(cursor, tab.bounding_box(css(".map-frame")))
  expect is_within(cursor, BoundingBox { x: 0.0, y: 0.0, width: 1440.0, height: 900.0 })
}
