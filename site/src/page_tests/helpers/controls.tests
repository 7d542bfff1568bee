// Uses the map and the menus.
import test_tabs { BrowserTab, css, role }

import ../../views/paths { strokes }
import ./shown { drawn }

// Points at a cell such as "C4".
pub fn point_at_cell(tab: BrowserTab, name: Str) {
  (column, row) = (Int(name[0] - 'A'), (name[1..].to_int() else panic("it has no row")) - 1)
  width = tab.bounding_box("Polder map").width / F64(tab.count(css(".ruler.across span")))
  tab.point_at("Polder map", (F64(column) + 0.5) * width, (F64(row) + 0.5) * width)
}

pub fn click_cell(tab: BrowserTab, name: Str) {
  point_at_cell(tab, name)
  tab.pointer_down()
  tab.pointer_up()
}

// Unlike a click on the map, this needs no layout, so the test can stay in the simulated browser.
pub fn select_by_keys(tab: BrowserTab, columns: Int, cell: Int) {
  tab.press_in("Polder map", "escape")
  for _ in 0..=cell / columns { tab.press("down") }
  for _ in 0..cell % columns { tab.press("right") }
}

// Moves the map's cursor to a cell such as "AA5", with no Escape, and presses Enter there.
pub fn choose_by_keys(tab: BrowserTab, name: Str) {
  if tab.count(css(".cursor")) == 0 { tab.press_in("Polder map", "down") }
  (x, y) = strokes(drawn(tab, ".cursor"))[0][0]
  letters = name.bytes.filter(byte => not byte.is_digit())
  column = letters.sum(letter => Int(letter - 'A')) + 26 * (letters.size - 1)
  row = (name[letters.size..].to_int() else panic("it has no row")) - 1
  (across, down) = (column - x / 20, row - y / 20)
  tab.focus("Polder map")
  for _ in 0..across.abs() {
    tab.press(if across > 0 { "right" } else { "left" })
  }

  for _ in 0..down.abs() {
    tab.press(if down > 0 { "down" } else { "up" })
  }

  tab.press("enter")
}

pub fn add_culvert(tab: BrowserTab, one: Str, other: Str) {
  tab.click(role(:button, "Culvert"))
  choose_by_keys(tab, one)
  choose_by_keys(tab, other)
}

// Chromium drops a page's downloads after ten in quick succession, until it's reloaded.
pub fn download(tab: BrowserTab, label: Str) -> Text {
  earlier = tab.downloads().size
  tab.click("CSV")
  tab.click(role(:menuitem, label))
  (tab.downloads().get(earlier) else panic("nothing was downloaded")).text()
}

pub fn toggle_dutch_separators(tab: BrowserTab) {
  tab.click("CSV")
  tab.click("Dutch separators")
  tab.press("escape")
}
