// The panel that compares the earthworks with the baseline.
import random
import test_tabs { BrowserTab, css }

import ../rules/area_changes
import ../rules/plan { Plan }
import ../rules/sketches { rough_plan, strip, studied, terrain_of }
import ../rules/terrain { CellWidth, Height }
import ./helpers/controls { click_cell, move_cursor_to }
import ./helpers/opening { open_pasted, open_plan, open_two_hollows }
import ./helpers/shown { drawn, figures, text_of }
import ./helpers/wording { in_cubic_meters, in_square_meters }

with test_tabs

test "the comparison has the volumes from before and after" {
  tab = open_two_hollows()
  tab.click("Lower")
  click_cell(tab, "F2")
  tab.click("Raise")
  tab.type("Lower or raise by", "by 5 cm")
  click_cell(tab, "C4")
  expect text_of(tab, ".comparison header p") == "2 cells, 25 m³ dug, 5 m³ added"
  expect text_of(tab, ".verdict > *") == "35 m³ less water | 370 m³ → 335 m³"
  expect figures(tab, ".pond-changes")
    == "1 larger | 220 m³ | 245 m³ | +25 m³ | 2 smaller | 150 m³ | 90 m³ | −60 m³"
  expect tab.is_visible("Each outlet drains as much land as before.")

  // Only G4 has come out of the water.
  expect drawn(tab, ".dried") == "M120 70l10 -10m10 0l-20 20m10 0l10 -10"
}

test "digging a pond's bed only makes room for more water" {
  tab = open_two_hollows()
  tab.click("Lower")
  click_cell(tab, "D3")
  expect text_of(tab, ".verdict > *") == "25 m³ more water | 370 m³ → 395 m³"
}

fn change_row(name: Str, before: Int, after: Int, write: fn(Int) -> Text) -> Text {
  sign = if after > before { "+" } else { "" }
  "{name} | {write(before)} | {write(after)} | {sign}{write(after - before)}"
}

test "the comparison has every change, the earth that's been moved and the right verdict" {
  plan = rough_plan(each(0..12))
  (tab, study, grid) = (open_plan(plan), studied(plan), plan.baseline.grid)
  ponds = study.changes.map(row => {
    name = "{row.name} {row.fate.name}"
    change_row(name, row.family.volume_before, row.family.volume_after, in_cubic_meters)
  })

  outlets = area_changes.find(study).map(row => {
    change_row(grid.name_of(row.outlet), row.area_before, row.area_after, in_square_meters)
  })

  expect figures(tab, ".pond-changes") == ponds.join(" | ")
  expect figures(tab, ".outlet-changes") == outlets.join(" | ")
  expect text_of(tab, ".pond-changes th") == "Pond | Before | After | Change"
  expect tab.is_visible("Each outlet drains as much land as before.") == outlets.is_empty()

  rises = plan.baseline.cells().map(cell => Int(plan.ground[cell]) - plan.baseline.ground[cell])
  dug = in_cubic_meters(-rises.filter(rise => rise < 0).sum())
  added = in_cubic_meters(rises.filter(rise => rise > 0).sum())
  expect text_of(tab, ".comparison header p")
    == "{rises.count(rise => rise != 0)} cells, {dug} dug, {added} added"

  (before, after) = (study.before.volume(), study.after.volume())
  (look, word) = if after < before {
    (".success:not(.danger)", "less")
  } else {
    (".danger:not(.success)", "more")
  }

  expect text_of(tab, ".verdict {look}") == "{in_cubic_meters((after - before).abs())} {word} water"
  expect text_of(tab, ".verdict span") == "{in_cubic_meters(before)} → {in_cubic_meters(after)}"
}

test "earthworks that leave as much water are called neither good nor bad" {
  level = Plan("Strip", strip([0, 30, 10, 50], [0]), 20.0)
  tab = open_plan(Plan { ..level, ground: [0, 30, 10, 60] })
  expect text_of(tab, ".comparison header p, .verdict strong")
    == "1 cell, 40 m³ added | Just as much water"
  expect tab.count(css(".verdict .success, .verdict .danger, .pond-changes")) == 0
  sunk = open_plan(Plan { ..level, ground: [0, 20, 0, 50] })
  expect text_of(sunk, ".comparison header p") == "2 cells, 80 m³ dug"
  expect figures(sunk, ".pond-changes") == "1 reshaped | 80 m³ | 80 m³ | 0 m³"
}

test "the pieces of a pond are lettered past z, and a route has pins for the first ten" {
  stairs = List
    .filled_by(27, at => F64(at + 1) / 10.0)
    .map(sill => "{sill.to_fixed(2)} {(sill - 0.01).to_fixed(2)}")
  tab = open_pasted("3.00 {stairs.join(" ")}")
  tab.type("Ground (m)", "0")
  tab.click("Set")
  expect figures(tab, ".pond-changes") == "1 split | 8,667 m³ | 27 m³ | −8,640 m³"
  names_and_gaps = ".ponds td:nth-child(-n + 2)"
  expect text_of(tab, names_and_gaps).starts_with("1a | B1 | ")
  tab.click("Next page")
  expect text_of(tab, names_and_gaps) == "1z | AZ1 | 1aa | BB1"
  tab.click("Pond 1aa")
  expect tab.texts(css(".route .gap-pin")).join(" ") == "1a 1b 1c 1d 1e 1f 1g 1h 1i 1j"
}

// The heights are 0, 0.10, 0.09, 0.20, 0.19 and so on, so each step has a pond that's 1 cm deep.
fn flood_stairs(pond_count: Int, cell_width: CellWidth) -> BrowserTab {
  ground = List.filled_by(
    pond_count * 2 + 1,
    at => Height((at + 1) / 2 * 10 - (if at > 0 { 1 - at % 2 } else { 0 })),
  )
  tab = open_plan(Plan("Stairs", strip(ground, [0]), cell_width))
  move_cursor_to(tab, "A1")
  tab.type("Ground (m)", "2")
  tab.click("Set")
  tab.click("To the end")
  tab
}

// Nothing is cut short, or has to be scrolled to.
fn is_all_in_sight(tab: BrowserTab) -> Bool {
  panel = tab.bounding_box(css(".comparison"))
  not tab.overflows_horizontally(css("html, .pond-changes .figures, .pond-changes td"))
    and tab.bounding_boxes(css(".pond-changes td"))
      .all(cell => cell.x + cell.width <= panel.x + panel.width)
}

test "a row gives its three lowest numbers and counts the rest, with its figures in sight" {
  set_time_limit(120s)
  (pond_count, cell_width, row) = each(
    (15, 10.0, "1 + 2 + 3 + 12 more merged | 15 m³ | 3,615 m³ | +3,600 m³"),
    (15, 100.0, "1 + 2 + 3 + 12 more merged | 1,500 m³ | 361,500 m³ | +360,000 m³"),
    (3, 10.0, "1 + 2 + 3 merged | 3 m³ | 1,083 m³ | +1,080 m³"),
    (4, 10.0, "1 + 2 + 3 + 1 more merged | 4 m³ | 1,404 m³ | +1,400 m³"),
  )

  tab = flood_stairs(pond_count, CellWidth(cell_width))
  for (puddles, width) in [("Off", 1440), ("5 cm", 390)] {
    tab.type("Hide puddles", puddles)
    tab.resize(width, 900)
    expect is_all_in_sight(tab)
    expect figures(tab, ".pond-changes") == row
  }
}

test "whichever ponds merge on noisy ground, the whole table is in sight from 390 px up" {
  set_time_limit(240s)
  (side, rise, cell_width) = each((12, 25, 0.5), (30, 3, 25.0), (64, 3, 5.0), (64, 25, 100.0))
  var dice = random.new(side + rise)
  ground = List.filled_by(side * side, cell => Height(cell / side + dice.below(12)))
  var plan =
    Plan("Noisy", terrain_of(side, ground, [0], joins_corners: false), CellWidth(cell_width))
  for cell in 0..side * side {
    if cell == 0 or dice.below(4) == 0 { plan.ground[cell] += rise }
  }

  tab = open_plan(plan)
  expect figures(tab, ".pond-changes").contains("merged")
  for width in [390, 700, 1100, 1440] {
    tab.resize(width, 900)
    expect is_all_in_sight(tab)
  }
}
