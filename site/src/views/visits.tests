// Helpers for the page tests. Most of them use the example "Two hollows", whose cells are 10 m
// wide, so that a centimeter of water on one cell is 1 m³. Inside its dike of 0.50 m it has:
//
//         A      B      C      D      E      F      G
//     2         -1.20  -0.40  -1.30  -1.10  -0.50  -1.00
//     3  -2.00  -1.60  -0.30  -1.50  -1.20   0.10  -1.40
//     4         -1.40  -0.80  -1.10  -0.70   0.20  -0.60
//
// From the outlet A3, the search takes B3, B4, B2 and the gap C4, which is step 5. Then come pond 1
// (D4, D3, E3, D2, E2), E4, the gap F2 at step 12, and pond 2 (G2, G3, G4).
import json
import test_tabs { BrowserTab, css, open_blank_tab, open_tab, role }

import ../rules/plan { Plan }
import ./paths { strokes }

pub fn open_two_hollows() -> BrowserTab {
  tab = open_tab("/")
  tab.click("Examples")
  tab.click("Two hollows")
  tab.type("Lower or raise by", "by 25 cm")
  tab.click("To the end")
  tab
}

// Opens the page on a plan that it finds saved, at the end of its search.
pub fn open_plan(plan: Plan) -> BrowserTab {
  tab = open_blank_tab()
  tab.store(:local, "plan", json.encode(plan))
  tab.visit("/")
  if plan.survey.is_outlet.has(true) { tab.click("To the end") }
  tab
}

// How the page should write the figures of a small polder whose cells are 20 m wide.
pub fn in_meters(centimeters: Int) -> Text {
  "{(F64(centimeters) / 100.0).to_fixed(2).replace("-", "−")} m"
}

pub fn in_square_meters(cells: Int) -> Text { "{(cells * 400).with_commas().replace("-", "−")} m²" }
pub fn in_cubic_meters(depths: Int) -> Text { "{(depths * 4).with_commas().replace("-", "−")} m³" }

// All the cells of the table in a part of the page.
pub fn figures(tab: BrowserTab, part: Str) -> Text {
  tab.texts(css("{part} td")).filter(text => not text.is_empty()).join(" | ")
}

pub fn text_of(tab: BrowserTab, selector: Str) -> Text { tab.texts(css(selector)).join(" | ") }

pub fn drawn(tab: BrowserTab, selector: Str) -> Text {
  tab.attribute(css(selector), "d") else panic("it isn't a path")
}

// Points at a cell such as "C4".
pub fn point_at_cell(tab: BrowserTab, name: Str) {
  (column, row) = (Int(name[0] - 'A'), (name[1..].to_int() else panic("it has no row")) - 1)
  width = tab.bounding_box("Polder map").width / F64(tab.count(css(".ruler.across span")))
  tab.point_at("Polder map", (F64(column) + 0.5) * width, (F64(row) + 0.5) * width)
}

pub fn click_cell(tab: BrowserTab, name: Str) {
  point_at_cell(tab, name)
  tab.pointer_down()
  tab.pointer_up()
}

// Unlike a click on the map, this needs no layout, so the test can stay in the simulated browser.
pub fn select_by_keys(tab: BrowserTab, columns: Int, cell: Int) {
  tab.press_in("Polder map", "escape")
  for _ in 0..=cell / columns { tab.press("down") }
  for _ in 0..cell % columns { tab.press("right") }
}

// Moves the map's cursor to a cell such as "AA5", with no Escape, and presses Enter there.
pub fn choose_by_keys(tab: BrowserTab, name: Str) {
  if tab.count(css(".cursor")) == 0 { tab.press_in("Polder map", "down") }
  (x, y) = strokes(drawn(tab, ".cursor"))[0][0]
  letters = name.bytes.filter(byte => not byte.is_digit())
  column = letters.sum(letter => Int(letter - 'A')) + 26 * (letters.size - 1)
  row = (name[letters.size..].to_int() else panic("it has no row")) - 1
  (across, down) = (column - x / 20, row - y / 20)
  tab.focus("Polder map")
  for _ in 0..across.abs() {
    tab.press(if across > 0 { "right" } else { "left" })
  }

  for _ in 0..down.abs() {
    tab.press(if down > 0 { "down" } else { "up" })
  }

  tab.press("enter")
}

pub fn add_culvert(tab: BrowserTab, one: Str, other: Str) {
  tab.click(role(:button, "Culvert"))
  choose_by_keys(tab, one)
  choose_by_keys(tab, other)
}

// Pastes heights for cells that are 10 m wide, and marks the outlets.
pub fn paste_heights(heights: Str, outlets: [Str]) -> BrowserTab {
  tab = open_tab("/")
  tab.paste("Polder map", heights)
  tab.type("Cell width (m)", "10")
  tab.click("Use these heights")
  for outlet in outlets { choose_by_keys(tab, outlet) }
  tab
}

// Chromium drops a page's downloads after ten in quick succession, until it's reloaded.
pub fn download(tab: BrowserTab, label: Str) -> Text {
  earlier = tab.downloads().size
  tab.click("CSV")
  tab.click(role(:menuitem, label))
  (tab.downloads().get(earlier) else panic("nothing was downloaded")).text()
}

pub fn toggle_dutch_separators(tab: BrowserTab) {
  tab.click("CSV")
  tab.click("Dutch separators")
  tab.press("escape")
}
