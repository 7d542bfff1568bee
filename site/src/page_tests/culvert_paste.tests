// Pasting a list of culverts.
import test_tabs { BrowserTab, css, open_tab }

import ../rules/grid { Grid }
import ../rules/plan { Plan }
import ../rules/sketches { terrain_of }
import ../rules/terrain { Height }
import ./helpers/controls { download, toggle_dutch_separators }
import ./helpers/opening { open_plan }
import ./helpers/shown { drawn, figures, text_of }

with test_tabs

fn type_list(tab: BrowserTab, list: Str) {
  tab.click("Paste culverts")
  tab.type("Ends, a line for each culvert", list)
}

test "a list is one change, and either download of it pastes back" {
  tab = open_tab("/")
  tab.click("To the end")
  type_list(tab, "E6 E8\nz9;z11\nG13,K13\nE8 E6")
  expect text_of(tab, ".reading")
    == "3 culverts to add. 1 pair is already there, and will be skipped."
  tab.click("Add these culverts")
  expect tab.is_visible("Pause") and tab.count(css("dialog")) == 0
  expect text_of(tab, ".comparison header p, .verdict span")
    == "3 culverts added | 91,525 m³ → 59,400 m³"
  english = download(tab, "Culverts")
  expect english == "from,to,drains_m2\nK13,G13,480000.00\nZ11,Z9,195000.00\nE6,E8,147500.00\n"
  toggle_dutch_separators(tab)
  dutch = download(tab, "Culverts")
  expect dutch.lines()[1] == "K13;G13;480000,00"
  for list in [english, dutch] {
    tab.click("Undo")
    expect tab.count(css(".culverts")) == 0 and tab.is_disabled("Undo")
    type_list(tab, list)
    tab.click("Add these culverts")
    expect download(tab, "Culverts") == dutch
  }
}

test "one bad line refuses the whole list, and leaves nothing to undo" {
  tab = open_tab("/")
  for (line, reason) in [
    ("E6 F7", "touch"),
    ("E6 E6", "same cell"),
    ("E6 AE6", "outside the grid"),
    ("E6 E19", "outside the grid"),
    ("E6", "two cell names"),
  ] {
    type_list(tab, "E6 E8\n{line}")
    said = text_of(tab, ".reading .danger")
    expect said.starts_with("Line 2: ") and said.contains(reason)
    expect tab.is_disabled("Add these culverts")
    tab.click("Cancel")
    expect tab.count(css(".culverts")) == 0 and tab.is_disabled("Undo")
  }
}

test "a list of 201 culverts is refused at its last line, and one of 200 is accepted" {
  set_time_limit(120s)
  grid = Grid { columns: 30, rows: 18 }
  lines = List.filled_by(201, place => "{grid.name_of(place)} {grid.name_of(place + 300)}")
  tab = open_tab("/")
  type_list(tab, lines.join("\n"))
  expect text_of(tab, ".reading").starts_with("Line 201: A polder can have up to 200 culverts")
  expect tab.is_disabled("Add these culverts")
  tab.type("Ends, a line for each culvert", lines[..200].join("\n"))
  tab.click("Add these culverts")
  expect text_of(tab, ".comparison header p") == "200 culverts added"
}

test "a list adds to the culverts that are there, and one with nothing new changes nothing" {
  tab = open_tab("/")
  for list in ["E6 E8", "G13 K13", "k13 g13"] {
    type_list(tab, list)
    tab.click("Add these culverts")
  }

  expect text_of(tab, ".comparison header p") == "2 culverts added"
  tab.click("Undo")
  expect figures(tab, ".culverts").starts_with("E6 | E8") and tab.is_visible("1 culvert added")
}

test "a paste beside the dialog's field isn't taken for heights" {
  tab = open_tab("/")
  tab.click("Paste culverts")
  expect tab.is_disabled("Add these culverts")
  tab.paste("Cancel", "E6 E8")
  expect text_of(tab, "dialog h2") == "Paste culverts"
}

// A road crosses the whole polder. The culvert from the outlet drains all the land behind it.
test "200 culverts on the largest grid are all drawn and listed, and fit a phone" {
  set_time_limit(480s)
  ground = List.filled_by(
    4096,
    cell => Height(if cell / 64 == 31 { 200 } else if cell < 2048 { 0 } else { 10 }),
  )
  plan = Plan("Road", terrain_of(64, ground, [0]), 10.0)
  (tab, grid) = (open_plan(plan), plan.baseline.grid)
  tab.resize(360, 760)
  expect not tab.overflows_horizontally(css("html"))
  type_list(tab, List.filled_by(200, place => "{grid.name_of(place)} BL64").join("\n"))
  tab.click("Add these culverts")
  expect text_of(tab, ".comparison header p, .verdict span")
    == "200 culverts added | 389,120 m³ → 0 m³"
  rows = download(tab, "Culverts").lines()
  expect rows.size == 201 and rows[1..3] == ["BL64,A1,204800.00", "B1,BL64,0.00"]
  expect drawn(tab, ".pipes").split('M').list().size == 201
  expect not tab.overflows_horizontally(css("html"))
}
