// The rows of "What changed", when many ponds merge.
import random
import test_tabs { BrowserTab, css }

import ./page_tests/helpers/controls { move_cursor_to }
import ./page_tests/helpers/opening { open_plan }
import ./page_tests/helpers/shown { figures }
import ./rules/plan { Plan }
import ./rules/sketches { strip, terrain_of }
import ./rules/terrain { CellWidth, Height }

with test_tabs

// The heights are 0, 0.10, 0.09, 0.20, 0.19 and so on, so each step has a pond that's 1 cm deep.
fn flood_stairs(pond_count: Int, cell_width: CellWidth) -> BrowserTab {
  ground = List.filled_by(
    pond_count * 2 + 1,
    at => Height((at + 1) / 2 * 10 - (if at > 0 { 1 - at % 2 } else { 0 })),
  )
  tab = open_plan(Plan("Stairs", strip(ground, [0]), cell_width))
  move_cursor_to(tab, "A1")
  tab.type("Ground (m)", "2")
  tab.click("Set")
  tab.click("To the end")
  tab
}

// Nothing is cut short, or has to be scrolled to.
fn is_all_in_sight(tab: BrowserTab) -> Bool {
  panel = tab.bounding_box(css(".comparison"))
  not tab.overflows_horizontally(css("html, .pond-changes .figures, .pond-changes td"))
    and tab.bounding_boxes(css(".pond-changes td"))
      .all(cell => cell.x + cell.width <= panel.x + panel.width)
}

test "a row gives its three lowest numbers and counts the rest, with its figures in sight" {
  set_time_limit(120s)
  (pond_count, cell_width, row) = each(
    (15, 10.0, "1 + 2 + 3 + 12 more merged | 15 m³ | 3,615 m³ | +3,600 m³"),
    (15, 100.0, "1 + 2 + 3 + 12 more merged | 1,500 m³ | 361,500 m³ | +360,000 m³"),
    (3, 10.0, "1 + 2 + 3 merged | 3 m³ | 1,083 m³ | +1,080 m³"),
    (4, 10.0, "1 + 2 + 3 + 1 more merged | 4 m³ | 1,404 m³ | +1,400 m³"),
  )

  tab = flood_stairs(pond_count, CellWidth(cell_width))
  for (puddles, width) in [("Off", 1440), ("5 cm", 390)] {
    tab.type("Hide puddles", puddles)
    tab.resize(width, 900)
    expect is_all_in_sight(tab)
    expect figures(tab, ".pond-changes") == row
  }
}

test "whichever ponds merge on noisy ground, the whole table is in sight from 390 px up" {
  set_time_limit(240s)
  (side, rise, cell_width) = each((12, 25, 0.5), (30, 3, 25.0), (64, 3, 5.0), (64, 25, 100.0))
  var dice = random.new(side + rise)
  ground = List.filled_by(side * side, cell => Height(cell / side + dice.below(12)))
  var plan =
    Plan("Noisy", terrain_of(side, ground, [0], joins_corners: false), CellWidth(cell_width))
  for cell in 0..side * side {
    if cell == 0 or dice.below(4) == 0 { plan.ground[cell] += rise }
  }

  tab = open_plan(plan)
  expect figures(tab, ".pond-changes").contains("merged")
  for width in [390, 700, 1100, 1440] {
    tab.resize(width, 900)
    expect is_all_in_sight(tab)
  }
}
