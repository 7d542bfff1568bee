// These read the map's drawing back.
import test_tabs { BrowserTab, css }

import ./page_tests/helpers/controls { click_cell, download, point_at_cell }
import ./page_tests/helpers/opening { open_plan, open_two_hollows, paste_polder }
import ./page_tests/helpers/shown { drawn, figures, text_of }
import ./rules/grid { Grid }
import ./rules/plan { Plan }
import ./rules/sketches { culverts_of, terrain_of }
import ./rules/terrain { Height }
import ./views/paths { arrows_in, squared_cells }

with test_tabs

const two_hollows = Grid { columns: 8, rows: 5 }

// Names the cells that a layer of the map covers, in reading order.
fn cells_of(tab: BrowserTab, layer: Str) -> Text {
  squared_cells(two_hollows, drawn(tab, layer)).map(cell => two_hollows.name_of(cell)).join(" ")
}

// Draws the first outlet's arrows again as text, with a line for each row.
fn arrows(tab: BrowserTab) -> List<Text> {
  glyphs = ["↖", "↑", "↗", "←", "·", "→", "↙", "↓", "↘"]
  var cells = List.filled(40, Text("·"))
  for (from, to) in arrows_in(two_hollows, drawn(tab, ".arrows.outlet-0")) {
    (across, down) = (to % 8 - from % 8, to / 8 - from / 8)
    cells[from] = glyphs[down * 3 + across + 4]
  }

  cells.chunks(8).map(row => row.join(""))
}

test "the map shows the search as far as it has got" {
  tab = open_two_hollows()
  tab.type("Step", "2")
  expect cells_of(tab, ".map .latest") == "B3"
  expect cells_of(tab, ".map .frontier") == "A2 B2 C2 C3 A4 B4 C4"
  expect cells_of(tab, ".map .unseen").words().list().size == 31
  expect arrows(tab) == ["········", "↓↙↙·····", "·←←·····", "↑↖↖·····", "········"]
  expect drawn(tab, ".shore") == "" and text_of(tab, ".map .gap-pin") == ""
  tab.type("Step", "5")
  expect text_of(tab, ".map .gap-pin") == "1"
}

test "the finished map has every arrow, and deeper water is darker" {
  tab = open_two_hollows()
  expect arrows(tab) == ["↘↓↙↓↙↙↙↙", "↓↙↙↓↙↙←←", "·←←↙↙←↖↖", "↑↖↖←←↖↑↖", "↗↑↖↖↖↖↑↖"]
  expect [0, 1, 2, 3, 4].map(band => cells_of(tab, ".map .water-{band}"))
    == ["G4", "E2 D4", "D2 G2 E3", "D3", "G3"]
}

test "heights can be read off the map, and under the pointer" {
  tab = open_two_hollows()
  expect text_of(tab, ".extent") == "8 × 5 cells of 10 m"
  expect tab.texts(css(".legend li"))[..2] == ["−2.00 m to 0.50 m", "0 to 90 cm deep"]
  expect tab.texts(css(".heights text"))[15..18] == ["0.50", "−2.00", "−1.60"]
  point_at_cell(tab, "G3")
  expect text_of(tab, ".readout") == "G3: ground −1.40 m, fills 90 cm deep, drains to A3"
  tab.click("Heights")
  expect tab.count(css(".heights text")) == 0
}

test "with corners closed, water can't slip between two diagonal cells" {
  tab = open_two_hollows()
  paste_polder(tab, "0 5\n5 1")
  tab.click("Use the lowest edge cell")
  expect text_of(tab, ".ponds header p") == "0 m³ on 0 m²"
  tab.click("Diagonal flow")
  expect figures(tab, ".ponds") == "1 | B1 | 5.00 m | 625 m² | 2,500 m³"
}

test "the page fits a phone" {
  tab = open_two_hollows()
  tab.resize(360, 760)
  tab.click("Pond 1")
  tab.click("Lower 25 cm")
  expect not tab.overflows_horizontally(css("html"))
}

// The legend is at its longest, with earthworks, a culvert and a tied gap that's selected.
test "at 1440 × 900 a square grid leaves the timeline in sight, with or without its heights" {
  set_time_limit(120s)
  side = each(10, 40, 64)
  ground = List.filled_by(side * side, cell => Height(if cell % side < 4 { -150 } else { -1260 }))
  plan = Plan("Square", terrain_of(side, ground, [0]), 25.0)
  tab = open_plan(Plan { ..plan, culverts: culverts_of(plan.survey.grid, [(5, 8)]) })
  tab.resize(1440, 900)
  tab.click("Pond 1")
  expect tab.is_visible("Tied with it")
  for _ in ["as it opens", "the other way"] {
    timeline = tab.bounding_box(css(".timeline"))
    expect tab.bounding_box(css(".masthead")).y > 0.0 and timeline.y + timeline.height <= 900.0
    tab.click("Heights")
  }
}

test "each pin stands on its own cell" {
  tab = open_two_hollows()
  sheet = tab.bounding_box("Polder map")
  for (pin, column, row) in [
    (css(".map .outlet-pin"), 0.0, 2.0),
    (css(".map .gap-pin", text: "2"), 5.0, 1.0),
  ] {
    box = tab.bounding_box(pin)
    expect ((box.x + box.width / 2.0 - sheet.x) * 8.0 / sheet.width).floor() == column
    expect ((box.y + box.height / 2.0 - sheet.y) * 5.0 / sheet.height).floor() == row
  }
}

test "an outlet on the dike isn't hidden by the number of the pond that it holds back" {
  tab = open_two_hollows()
  paste_polder(tab, "5 5 5\n2 0 5\n5 5 5")
  tab.click("Use the lowest edge cell")
  tab.click("To the end")
  (outlet, gap) =
    (tab.bounding_box(css(".map .outlet-pin")), tab.bounding_box(css(".map .gap-pin")))
  expect (gap.x - outlet.x).abs() > 0.9 * outlet.width
}

test "a second outlet has its own arrows, its share of the bar and its cells in the download" {
  tab = open_two_hollows()
  tab.click("Outlet")
  click_cell(tab, "H3")
  tab.type("Ground (m)", "-1.5")
  tab.press("enter")
  tab.click("To the end")
  expect arrows(tab) == ["↘↓↙↓↙···", "↓↙↙↓↙···", "·←←↙↙···", "↑↖↖←←···", "↗↑↖↖↖↖··"]
  share = tab.bounding_box(css(".shares .outlet-1")).width / tab.bounding_box(css(".shares")).width
  expect (share * 40.0).round() == 14.0
  expect download(tab, "Each cell's outlet").lines()[4] == "A3,A3,A3,A3,A3,A3,H3,H3"
}

test "the chosen pond is outlined, and marked at its step on the timeline" {
  tab = open_two_hollows()
  tab.click("Pond 2")
  expect drawn(tab, ".chosen-shore")
    == "M120 20h20M120 20v20M140 20v20M120 40v20M140 40v20M120 60v20M140 60v20M120 80h20"
  plot = tab.bounding_box(css(".timeline .plot"))
  pin = tab.bounding_box(css(".timeline .gap-pin", text: "2"))
  expect ((pin.x + pin.width / 2.0 - plot.x) * 40.0 / plot.width).ceil() == 12.0
}
