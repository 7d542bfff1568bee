// These read back the parts of the map that stay the same through a search.
import test_tabs { BrowserTab, css }

import ./page_tests/helpers/controls { point_at_cell }
import ./page_tests/helpers/opening { open_plan }
import ./page_tests/helpers/shown { drawn, text_of }
import ./page_tests/helpers/wording { in_meters }
import ./rules/grid { Cell, Grid }
import ./rules/plan { Plan }
import ./rules/sketches { furrows, rough_plan, strip, studied, terrain_of }
import ./rules/terrain { Height }
import ./views/paths { cell_under, hatched_cells, sides_where, squared_cells, traced_sides }

with test_tabs

test "the map is labeled with the plan's size and its heights after the earthworks" {
  var plan = rough_plan(9)
  plan.set_height(3, 250)
  plan.set_height(4, -310)
  (tab, grid) = (open_plan(plan), plan.survey.grid)
  expect text_of(tab, ".map-title h2, .extent") == "Rough | 7 × 5 cells of 20 m"
  expect tab.attribute(css(".map-sheet > svg"), "viewBox") == "0 0 140 100"
  expect tab.texts(css(".ruler.across i")).join("") == "ABCDEFG"
  expect tab.texts(css(".ruler.down i")).join("") == "12345"
  expect tab.texts(css(".legend li"))[0] == "−3.10 m to 2.50 m"
  expect traced_sides(drawn(tab, ".grid-lines"))
    == sides_where(grid, (_, beside) => beside is not none)
  for cell, height in plan.ground {
    label = ".heights text:nth-child({cell + 1})"
    [x, y] =
      ["x", "y"].filter_map(name => (try tab.attribute(css(label), name)).to_int()) else never
    expect "{text_of(tab, label)} m" == in_meters(height) and cell_under(grid, (x, y)) == cell
  }
}

// Each cell that's tinted, with its band, in the order of the cells.
fn ground_bands(tab: BrowserTab, grid: Grid) -> List<(Cell, Int)> {
  var bands = List<(Cell, Int)>()
  for band in 0..12 {
    for cell in squared_cells(grid, drawn(tab, ".map .ground-{band}")) { bands.push((cell, band)) }
  }

  bands.sorted()
}

test "higher ground has a later tint, and earthworks recolor only their own cells" {
  plan = rough_plan(each(1, 4, 9))
  (tab, grid) = (open_plan(plan), plan.survey.grid)
  bands = ground_bands(tab, grid)
  expect bands.map(tinted => tinted.0) == plan.survey.cells()
  by_height = bands.sorted_by(tinted => plan.ground[tinted.0]).map(tinted => tinted.1)
  expect by_height == by_height.sorted() and Set.of(by_height).size >= 6
  tab.click("Restore the ground")
  for (cell, band) in ground_bands(tab, grid) {
    if plan.ground[cell] == plan.survey.ground[cell] { expect bands[cell].1 == band }
  }
}

test "a mound shades the cells to its east and its south" {
  var plan = Plan("Mound", terrain_of(3, List.filled(9, Height(10)), [0]), 20.0)
  plan.set_height(4, 110)
  plan.set_height(7, 100)

  // The cell to the south is only a tenth of the relief lower, so its strip is narrower.
  expect drawn(open_plan(plan), ".shade") == "M40 20h4v20h-4zM20 40h20v2h-20zM40 40h4v20h-4z"
}

test "earthworks are marked, and so is the ground that they've dried" {
  plan = rough_plan(each(1, 4, 6))
  (tab, study, grid) = (open_plan(plan), studied(plan), plan.survey.grid)
  cells = plan.survey.cells()
  expect squared_cells(grid, drawn(tab, ".lowered"))
    == cells.filter(cell => plan.ground[cell] < plan.survey.ground[cell])
  expect squared_cells(grid, drawn(tab, ".raised"))
    == cells.filter(cell => plan.ground[cell] > plan.survey.ground[cell])
  expect hatched_cells(grid, drawn(tab, ".dried")) == Set.of(study.dried_cells())
  expect text_of(tab, ".legend li").ends_with("Divide | Lowered | Raised | Now dry")
  tab.click("Keep as the baseline")
  expect drawn(tab, ".lowered") + drawn(tab, ".raised") + drawn(tab, ".dried") == ""
  expect text_of(tab, ".legend li").ends_with("Divide")
}

test "level ground is drawn, with no shade" {
  tab = open_plan(Plan("Level", terrain_of(2, [10, 10, 10, 10], [0]), 20.0))
  expect drawn(tab, ".shade") == "" and ground_bands(tab, Grid { columns: 2, rows: 2 }).size == 4
}

test "heights are shown at first unless a grid is over ten cells wide or tall" {
  (columns, rows) = each((10, 10), (11, 1), (1, 11))
  ground = List.filled(columns * rows, Height(0))
  tab = open_plan(Plan("Level", terrain_of(columns, ground, [0]), 20.0))
  expect tab.is_checked("Heights") == (columns == 10)
}

test "the legend has no depths when there's no water" {
  tab = open_plan(Plan("Slope", strip([0, 10], [0]), 20.0))
  expect text_of(tab, ".legend li") == "0.00 m to 0.10 m | Frontier | Gap | Outlet | Divide"
}

test "no pin hides another where the cells have room" {
  tab = open_plan(rough_plan(each(0..4)))
  for _ in ["with heights", "without"] {
    boxes = tab.bounding_boxes(css(".map .outlet-pin, .map .gap-pin"))
    for at, one in boxes {
      for other in boxes[..at] {
        across = min(one.x + one.width, other.x + other.width) - max(one.x, other.x)
        down = min(one.y + one.height, other.y + other.height) - max(one.y, other.y)
        expect min(across, down) < one.height / 4.0
      }
    }

    tab.click("Heights")
  }
}

// The cells on which the browser has put some pins.
fn pinned_cells(tab: BrowserTab, grid: Grid, pins: Str) -> List<Cell> {
  sheet = tab.bounding_box("Polder map")
  tab.bounding_boxes(pins).filter_map(box => {
    column = (box.x + box.width / 2.0 - sheet.x) * F64(grid.columns) / sheet.width
    row = (box.y + box.height / 2.0 - sheet.y) * F64(grid.rows) / sheet.height
    grid.cell_at(try column.floor().to_int(), try row.floor().to_int())
  })
}

test "each gap has its pond's number, and each outlet has its color" {
  plan = rough_plan(each(7, 8))
  (tab, study, grid) = (open_plan(plan), studied(plan), plan.survey.grid)
  for place, pond in study.after.ponds {
    expect pinned_cells(tab, grid, css(".map .gap-pin", text: study.names[place])) == [pond.gap]
  }

  outlets = plan.survey.cells().filter(cell => plan.survey.is_outlet[cell])
  expect pinned_cells(tab, grid, css(".map .outlet-pin")) == outlets
  for place, outlet in outlets {
    expect pinned_cells(tab, grid, css(".map .outlet-pin.outlet-{place % 6}")).has(outlet)
  }
}

test "only the largest ponds' numbers are drawn" {
  tab = open_plan(furrows(26))
  expect text_of(tab, ".map .gap-pin.is-minor") == "25 | 26"
  expect tab.texts(css(".timeline .gap-pin")) == List.filled_by(10, place => "{place + 1}")
}

test "the readout follows the pointer, and goes when that leaves" {
  plan = rough_plan(9)
  (tab, flood, grid) = (open_plan(plan), studied(plan).after.flood, plan.survey.grid)
  for cell in plan.changed_cells() {
    point_at_cell(tab, grid.name_of(cell))
    ground = "{grid.name_of(cell)}: ground {in_meters(plan.ground[cell])}"
    water = if flood.depth(cell) == 0 { "" } else { ", fills {flood.depth(cell)} cm deep" }
    outlet = grid.name_of(flood.drains[cell].outlet)
    expect text_of(tab, ".readout") == "{ground}{water}, drains to {outlet}"
    expect pinned_cells(tab, grid, css(".hovered")) == [cell]
  }

  tab.hover("Help")
  expect text_of(tab, ".readout") == "" and tab.count(css(".hovered")) == 0
}

test "with no outlet the readout has only the ground" {
  tab = open_plan(Plan("Slope", strip([0, 10], []), 20.0))
  point_at_cell(tab, "B1")
  expect text_of(tab, ".readout") == "B1: ground 0.10 m"
}
