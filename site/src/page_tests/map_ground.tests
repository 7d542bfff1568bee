// The parts of the map that stay the same through a search, and its legend.
import test_tabs { BrowserTab, css }

import ../rules/grid { Cell, Grid }
import ../rules/plan { Plan }
import ../rules/sketches { rough_plan, strip, studied, terrain_of }
import ../rules/terrain { Height }
import ../views/paths { cell_under, hatched_cells, sides_where, squared_cells, traced_sides }
import ./helpers/controls { point_at_cell }
import ./helpers/opening { open_plan, open_two_hollows }
import ./helpers/shown { drawn, text_of }
import ./helpers/wording { in_meters }

with test_tabs

test "the map is labeled with the plan's size and its heights after the earthworks" {
  var plan = rough_plan(9)
  plan.set_height(3, 250)
  plan.set_height(4, -310)
  (tab, grid) = (open_plan(plan), plan.baseline.grid)
  expect text_of(tab, ".map-title h2, .extent") == "Rough | 7 × 5 cells of 20 m"
  expect tab.attribute(css(".map-sheet > svg"), "viewBox") == "0 0 140 100"
  expect tab.texts(css(".ruler.across i")).join("") == "ABCDEFG"
  expect tab.texts(css(".ruler.down i")).join("") == "12345"
  expect tab.texts(css(".legend li"))[0] == "−3.10 m to 2.50 m"
  expect traced_sides(drawn(tab, ".grid-lines"))
    == sides_where(grid, (_, beside) => beside is not none)
  for cell, height in plan.ground {
    label = ".heights text:nth-child({cell + 1})"
    [x, y] =
      ["x", "y"].filter_map(name => (try tab.attribute(css(label), name)).to_int()) else never
    expect "{text_of(tab, label)} m" == in_meters(height) and cell_under(grid, (x, y)) == cell
  }
}

test "heights can be read off the map, and under the pointer" {
  tab = open_two_hollows()
  expect text_of(tab, ".extent") == "8 × 5 cells of 10 m"
  expect tab.texts(css(".legend li"))[..2] == ["−2.00 m to 0.50 m", "0 to 90 cm deep"]
  expect tab.texts(css(".heights text"))[15..18] == ["0.50", "−2.00", "−1.60"]
  point_at_cell(tab, "G3")
  expect text_of(tab, ".readout") == "G3: ground −1.40 m, fills 90 cm deep, drains to A3"
  tab.click("Heights")
  expect tab.count(css(".heights text")) == 0
}

test "heights are shown at first unless a grid is over ten cells wide or tall" {
  (columns, rows) = each((10, 10), (11, 1), (1, 11))
  ground = List.filled(columns * rows, Height(0))
  tab = open_plan(Plan("Level", terrain_of(columns, ground, [0]), 20.0))
  expect tab.is_checked("Heights") == (columns == 10)
}

// Each cell that's tinted, with its band, in the order of the cells.
fn ground_bands(tab: BrowserTab, grid: Grid) -> List<(Cell, Int)> {
  var bands = List<(Cell, Int)>()
  for band in 0..12 {
    for cell in squared_cells(grid, drawn(tab, ".map .ground-{band}")) { bands.push((cell, band)) }
  }

  bands.sorted()
}

test "higher ground has a later tint, and earthworks recolor only their own cells" {
  plan = rough_plan(each(1, 4, 9))
  (tab, grid) = (open_plan(plan), plan.baseline.grid)
  bands = ground_bands(tab, grid)
  expect bands.map(tinted => tinted.0) == plan.baseline.cells()
  by_height = bands.sorted_by(tinted => plan.ground[tinted.0]).map(tinted => tinted.1)
  expect by_height == by_height.sorted() and Set.of(by_height).size >= 6
  tab.click("Restore the ground")
  for (cell, band) in ground_bands(tab, grid) {
    if plan.ground[cell] == plan.baseline.ground[cell] { expect bands[cell].1 == band }
  }
}

test "a mound shades the cells to its east and its south" {
  var plan = Plan("Mound", terrain_of(3, List.filled(9, Height(10)), [0]), 20.0)
  plan.set_height(4, 110)
  plan.set_height(7, 100)

  // The cell to the south is only a tenth of the relief lower, so its strip is narrower.
  expect drawn(open_plan(plan), ".shade") == "M40 20h4v20h-4zM20 40h20v2h-20zM40 40h4v20h-4z"
}

test "level ground is drawn, with no shade" {
  tab = open_plan(Plan("Level", terrain_of(2, [10, 10, 10, 10], [0]), 20.0))
  expect drawn(tab, ".shade") == "" and ground_bands(tab, Grid { columns: 2, rows: 2 }).size == 4
}

test "earthworks are marked, and so is the ground that they've dried" {
  plan = rough_plan(each(1, 4, 6))
  (tab, study, grid) = (open_plan(plan), studied(plan), plan.baseline.grid)
  cells = plan.baseline.cells()
  expect squared_cells(grid, drawn(tab, ".lowered"))
    == cells.filter(cell => plan.ground[cell] < plan.baseline.ground[cell])
  expect squared_cells(grid, drawn(tab, ".raised"))
    == cells.filter(cell => plan.ground[cell] > plan.baseline.ground[cell])
  expect hatched_cells(grid, drawn(tab, ".dried")) == Set.of(study.dried_cells())
  expect text_of(tab, ".legend li").ends_with("Divide | Lowered | Raised | Now dry")
  tab.click("Keep as the baseline")
  expect drawn(tab, ".lowered") + drawn(tab, ".raised") + drawn(tab, ".dried") == ""
  expect text_of(tab, ".legend li").ends_with("Divide")
}

test "the legend has no depths when there's no water" {
  tab = open_plan(Plan("Slope", strip([0, 10], [0]), 20.0))
  expect text_of(tab, ".legend li") == "0.00 m to 0.10 m | Frontier | Gap | Outlet | Divide"
}
