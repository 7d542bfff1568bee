// These compare the panels and the downloads with the study that's proved, on rough polders.
import test_tabs { BrowserTab, css, wait }

import ./page_tests/helpers/controls { add_culvert }
import ./page_tests/helpers/opening { open_pasted, open_plan }
import ./page_tests/helpers/shown { figures, text_of }
import ./page_tests/helpers/wording { in_cubic_meters, in_meters, in_square_meters }
import ./rules/plan { Plan }
import ./rules/sketches { furrows, rough_plan, strip, studied }
import ./rules/ties { tied_with }

with test_tabs

const page_size_choice = ".ponds select:not(#puddle-depth)"

test "the table of ponds has each one under its name, and the total is all the water" {
  plan = rough_plan(each(0..12))
  (tab, study, grid) = (open_plan(plan), studied(plan), plan.survey.grid)
  rows = study.listing.map(place => {
    pond = study.after.ponds[place]
    sizes = "{in_square_meters(pond.cells.size)} | {in_cubic_meters(pond.volume)}"
    mark = if tied_with(study.after.flood, pond.gap).is_empty() { "" } else { " tied" }
    "{study.names[place]} | {grid.name_of(pond.gap)}{mark} | {in_meters(pond.level)} | {sizes}"
  })

  expect text_of(tab, ".ponds th") == "Pond | Gap | Spills at | Area | Volume"
  expect figures(tab, ".ponds") == rows.join(" | ")
  depths = plan.survey.cells().map(cell => study.after.flood.depth(cell))
  expect text_of(tab, ".ponds header p")
    == "{in_cubic_meters(depths.sum())} on {in_square_meters(depths.count(depth => depth > 0))}"
}

fn hectares_in(tab: BrowserTab, part: Str) -> Text {
  tab.texts(css("{part} td")).filter(text => text.ends_with(" ha")).join(" | ")
}

// A cell is 1.5625 ha.
test "the areas in a table all have the decimals that any of them needs" {
  survey = strip([0, 50, 10, 10, 10, 10, 60, 20, 70, 30, 30, 80, 40, 30, 20, 10, 90, 0], [0, 17])
  tab = open_plan(Plan("Ditch", survey, 125.0))
  expect hectares_in(tab, ".ponds") == "6.2500 ha | 6.2500 ha | 3.1250 ha | 1.5625 ha"
  expect hectares_in(tab, ".outlets") == "25.000 ha | 3.125 ha"
  expect text_of(tab, ".outlets header p") == "28.125 ha drained, of 28.125 ha"
  add_culvert(tab, "P1", "R1")
  add_culvert(tab, "A1", "H1")
  add_culvert(tab, "A1", "J1")

  // These drain M1 to P1, G1 to I1, and J1 to L1.
  expect hectares_in(tab, ".culverts") == "6.2500 ha | 4.6875 ha | 4.6875 ha"
  expect hectares_in(tab, ".outlet-changes")
    == "25.000 ha | 18.750 ha | −6.250 ha | 3.125 ha | 9.375 ha | +6.250 ha"
}

test "a table has pages only when its rows don't fit on one" {
  count = each(25, 26)
  tab = open_plan(furrows(count))
  expect tab.count(css(".ponds .gap-pin")) == 25 and tab.is_visible("Next page") == (count == 26)
  if count == 26 {
    tab.click("Next page")
    expect figures(tab, ".ponds") == "26 | B1 | 0.01 m | 400 m² | 4 m³"
  }
}

test "no pond is out of reach once pages of ten have fewer than 26 to show" {
  tab = open_plan(furrows(26))
  tab.type(css(page_size_choice), "10")
  tab.click("Pond 1")
  tab.type("Ground (m)", "0")
  tab.click("Set")
  expect tab.count(css(".ponds .gap-pin")) == 10 and tab.is_visible("Next page")
}

test "paging reaches every row once, with any size of page and however few rows are left" {
  set_time_limit(120s)
  (page_size, left) = (each("10", "25", "50"), each(1, 11, 25, 26))

  // The baseline has only the first few of the 30 ponds.
  var plan = furrows(30)
  for cell in 2 * left + 1..plan.ground.size { plan.survey.ground[cell] = 100 }
  tab = open_plan(plan)
  tab.type(css(page_size_choice), page_size)
  tab.click("Restore the ground")
  var names = tab.texts(css(".ponds .gap-pin"))
  while tab.is_visible("Next page") and tab.is_enabled("Next page") {
    tab.click("Next page")
    names.extend(tab.texts(css(".ponds .gap-pin")))
  }

  expect names == List.filled_by(left, place => "{place + 1}")
}

test "the table of outlets has each one's height, area and color" {
  plan = rough_plan(each(0..12))
  (tab, catchments, grid) = (open_plan(plan), studied(plan).after.catchments, plan.survey.grid)
  rows = catchments.map(catchment => {
    height = in_meters(plan.ground[catchment.outlet])
    "{grid.name_of(catchment.outlet)} | {height} | {in_square_meters(catchment.area)}"
  })

  expect text_of(tab, ".outlets th") == "Outlet | Height | Drains"
  expect figures(tab, ".outlets") == rows.join(" | ")
  whole = in_square_meters(grid.size())
  expect text_of(tab, ".outlets header p") == "{whole} drained, of {whole}"
  for place, catchment in catchments {
    name = grid.name_of(catchment.outlet)
    expect tab.count(css("[aria-label='Outlet {name}'] .outlet-{place % 6}")) == 1
  }
}

fn change_row(name: Str, before: Int, after: Int, write: fn(Int) -> Text) -> Text {
  sign = if after > before { "+" } else { "" }
  "{name} | {write(before)} | {write(after)} | {sign}{write(after - before)}"
}

test "the comparison has every change, the earth that's been moved and the right verdict" {
  plan = rough_plan(each(0..12))
  (tab, study, grid) = (open_plan(plan), studied(plan), plan.survey.grid)
  ponds = study.changes.map(
    row => change_row("{row.name} {row.fate.name}", row.before, row.after, in_cubic_meters)
  )
  outlets = study.area_changes()
    .map(row => change_row(grid.name_of(row.outlet), row.before, row.after, in_square_meters))
  expect figures(tab, ".pond-changes") == ponds.join(" | ")
  expect figures(tab, ".outlet-changes") == outlets.join(" | ")
  expect text_of(tab, ".pond-changes th") == "Pond | Before | After | Change"
  expect tab.is_visible("Each outlet drains as much land as before.") == outlets.is_empty()

  rises = plan.survey.cells().map(cell => Int(plan.ground[cell]) - plan.survey.ground[cell])
  dug = in_cubic_meters(-rises.filter(rise => rise < 0).sum())
  added = in_cubic_meters(rises.filter(rise => rise > 0).sum())
  expect text_of(tab, ".comparison header p")
    == "{rises.count(rise => rise != 0)} cells, {dug} dug, {added} added"

  (before, after) = (study.before.volume(), study.after.volume())
  (look, word) = if after < before {
    (".success:not(.danger)", "less")
  } else {
    (".danger:not(.success)", "more")
  }

  expect text_of(tab, ".verdict {look}") == "{in_cubic_meters((after - before).abs())} {word} water"
  expect text_of(tab, ".verdict span") == "{in_cubic_meters(before)} → {in_cubic_meters(after)}"
}

test "earthworks that leave as much water are called neither good nor bad" {
  level = Plan("Strip", strip([0, 30, 10, 50], [0]), 20.0)
  tab = open_plan(Plan { ..level, ground: [0, 30, 10, 60] })
  expect text_of(tab, ".comparison header p, .verdict strong")
    == "1 cell, 40 m³ added | Just as much water"
  expect tab.count(css(".verdict .success, .verdict .danger, .pond-changes")) == 0
  sunk = open_plan(Plan { ..level, ground: [0, 20, 0, 50] })
  expect text_of(sunk, ".comparison header p") == "2 cells, 80 m³ dug"
  expect figures(sunk, ".pond-changes") == "1 reshaped | 80 m³ | 80 m³ | 0 m³"
}

test "the bar of shares is divided as the land is" {
  plan = rough_plan(9)
  tab = open_plan(plan)
  whole = tab.bounding_box(css(".shares")).width
  for place, catchment in studied(plan).after.catchments {
    share = tab.bounding_box(css(".shares .outlet-{place}")).width / whole
    expect (share * F64(plan.ground.size)).round() == F64(catchment.area)
  }
}

test "the ponds can be sorted either way, and a row still leads to its own gap" {
  tab = open_pasted("0 0.30 0.10 0.50 0.45 0.45 0.45 0.90 0.20")
  names_and_gaps = ".ponds td:nth-child(-n + 2)"
  expect text_of(tab, names_and_gaps) == "1 | H1 | 2 | B1 | 3 | D1"
  tab.click("Spills at")
  expect text_of(tab, names_and_gaps) == "2 | B1 | 3 | D1 | 1 | H1"
  tab.click("Spills at")
  expect text_of(tab, names_and_gaps) == "1 | H1 | 3 | D1 | 2 | B1"
  tab.click("Pond 3")
  wait(1s)
  expect tab.is_visible("Step 4 of 9") and text_of(tab, ".inspector h2") == "Pond 3 spills at D1"
}

test "the pieces of a pond are lettered past z, and a route has pins for the first ten" {
  stairs = List
    .filled_by(27, at => F64(at + 1) / 10.0)
    .map(sill => "{sill.to_fixed(2)} {(sill - 0.01).to_fixed(2)}")
  tab = open_pasted("3.00 {stairs.join(" ")}")
  tab.type("Ground (m)", "0")
  tab.click("Set")
  expect figures(tab, ".pond-changes") == "1 split | 8,667 m³ | 27 m³ | −8,640 m³"
  names_and_gaps = ".ponds td:nth-child(-n + 2)"
  expect text_of(tab, names_and_gaps).starts_with("1a | B1 | ")
  tab.click("Next page")
  expect text_of(tab, names_and_gaps) == "1z | AZ1 | 1aa | BB1"
  tab.click("Pond 1aa")
  expect tab.texts(css(".route .gap-pin")).join(" ") == "1a 1b 1c 1d 1e 1f 1g 1h 1i 1j"
}
