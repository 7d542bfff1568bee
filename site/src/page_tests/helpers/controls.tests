// Uses the map and the menus.
import test_tabs { BrowserTab, css, role }

import ../../views/paths { strokes }
import ./shown { drawn }

// The column and the row of a cell such as "C4" or "AA5", counting from 0.
fn place_of(name: Str) -> (Int, Int) {
  letters = name.bytes.filter(byte => not byte.is_digit())
  var column = 0
  for letter in letters { column = column * 26 + Int(letter - 'A') + 1 }
  (column - 1, (name[letters.size..].to_int() else panic("it has no row")) - 1)
}

pub fn point_at_cell(tab: BrowserTab, name: Str) {
  (column, row) = place_of(name)
  width = tab.bounding_box("Polder map").width / F64(tab.count(css(".ruler.across span")))
  tab.point_at("Polder map", (F64(column) + 0.5) * width, (F64(row) + 0.5) * width)
}

pub fn click_here(tab: BrowserTab) {
  tab.pointer_down()
  tab.pointer_up()
}

pub fn click_cell(tab: BrowserTab, name: Str) {
  point_at_cell(tab, name)
  click_here(tab)
}

// Selects a cell with the arrow keys, and uses no tool on it. Unlike a click on the map, this needs
// no layout, so the test can stay in the simulated browser.
pub fn move_cursor_to(tab: BrowserTab, name: Str) {
  if tab.count(css(".cursor")) == 0 { tab.press_in("Polder map", "down") }
  ((x, y), (column, row)) = (strokes(drawn(tab, ".cursor"))[0][0], place_of(name))
  (across, down) = (column - x / 20, row - y / 20)
  tab.focus("Polder map")
  for _ in 0..across.abs() {
    tab.press(if across > 0 { "right" } else { "left" })
  }

  for _ in 0..down.abs() {
    tab.press(if down > 0 { "down" } else { "up" })
  }
}

// Uses the tool in hand on a cell, as a click would.
pub fn press_enter_on(tab: BrowserTab, name: Str) {
  move_cursor_to(tab, name)
  tab.press("enter")
}

pub fn add_culvert(tab: BrowserTab, one: Str, other: Str) {
  tab.click(role(:button, "Culvert"))
  press_enter_on(tab, one)
  press_enter_on(tab, other)
}

// Chromium drops a page's downloads after ten in quick succession, until it's reloaded.
pub fn download(tab: BrowserTab, label: Str) -> Text {
  earlier = tab.downloads().size
  tab.click("CSV")
  tab.click(role(:menuitem, label))
  (tab.downloads().get(earlier) else panic("nothing was downloaded")).text()
}

pub fn toggle_dutch_separators(tab: BrowserTab) {
  tab.click("CSV")
  tab.click("Dutch separators")
  tab.press("escape")
}
