// The readout and the highlight follow the pointer, and a click acts on the cell that's
// highlighted.
import random
import test_tabs { BoundingBox, BrowserTab, becomes_true, css, open_tab }

import ../rules/plan { Plan }
import ../rules/sketches { rough_plan, strip, studied }
import ./helpers/controls { click_here, point_at_cell }
import ./helpers/opening { choose_example, open_plan }
import ./helpers/shown { pinned_cells, text_of }
import ./helpers/wording { in_meters }

with test_tabs

test "the readout follows the pointer, and goes when that leaves" {
  plan = rough_plan(9)
  (tab, flood, grid) = (open_plan(plan), studied(plan).after.flood, plan.baseline.grid)
  for cell in plan.changed_cells() {
    point_at_cell(tab, grid.name_of(cell))
    ground = "{grid.name_of(cell)}: ground {in_meters(plan.ground[cell])}"
    water = if flood.depth(cell) == 0 { "" } else { ", fills {flood.depth(cell)} cm deep" }
    outlet = grid.name_of(flood.drains[cell].outlet)
    expect text_of(tab, ".readout") == "{ground}{water}, drains to {outlet}"
    expect pinned_cells(tab, grid, css(".hovered")) == [cell]
  }

  tab.hover("Help")
  expect text_of(tab, ".readout") == "" and tab.count(css(".hovered")) == 0
}

test "with no outlet the readout has only the ground" {
  tab = open_plan(Plan("Slope", strip([0, 10], []), 20.0))
  point_at_cell(tab, "B1")
  expect text_of(tab, ".readout") == "B1: ground 0.10 m"
}

test "on a scaled screen, a click just inside a cell's top or left edge lowers that cell" {
  set_time_limit(120s)
  (tab, ratio, is_from_above) = (open_tab("/"), each(1.0, 1.25, 1.5, 2.0), each(true, false))
  tab.resize(1440, 900, pixel_ratio: ratio)
  tab.click("To the end")
  tab.click("Lower")
  sheet = tab.bounding_box("Polder map")
  side = sheet.width / 30.0
  var across = if is_from_above {
    15.5 * side
  } else {
    (sheet.x + 15.0 * side).floor() - 2.0 - sheet.x
  }

  var down = if is_from_above { (sheet.y + 8.0 * side).floor() - 2.0 - sheet.y } else { 8.5 * side }
  tab.point_at("Polder map", across, down)
  neighbor = text_of(tab, ".readout")
  expect neighbor.starts_with(if is_from_above { "P8: ground −1.54 m" } else { "O9: " })
  while text_of(tab, ".readout") == neighbor {
    if is_from_above { down += 1.0 / ratio } else { across += 1.0 / ratio }
    tab.point_at("Polder map", across, down)
  }

  expect text_of(tab, ".readout").starts_with("P9: ground −1.55 m")
  click_here(tab)
  expect text_of(tab, ".readout").starts_with("P9: ground −1.65 m")
  expect text_of(tab, ".comparison header p") == "1 cell, 250 m³ dug"
}

fn open_fine_grid(ratio: F64) -> BrowserTab {
  tab = open_tab("/")
  tab.resize(1280, 700, pixel_ratio: ratio)
  choose_example(tab, "Kreekrugpolder")
  tab.click("To the end")

  // This tool selects the very cell that it's used on, and Escape then leaves no trace of it.
  tab.click("Culvert")
  tab
}

type Upset = nothing | wheel | heights

test "the highlight is under the pointer and takes each click, even if the map has moved under it" {
  set_time_limit(240s)
  (ratio, upset) =
    each((1.25, Upset.nothing), (2.0, Upset.nothing), (1.5, Upset.wheel), (1.0, Upset.heights))
  (tab, surface) = (open_fine_grid(ratio), "Polder map")
  var dice = random.new(1)
  for turn in 0..8 {
    // Each point is within a pixel of a corner, where it's easiest to mistake the cell.
    sheet = tab.bounding_box(surface)
    near_line = F64(4 + dice.below(3)) * sheet.width / 50.0
    (across, down) = (near_line + dice.float() * 2.0 - 1.0, near_line + dice.float() * 2.0 - 1.0)
    tab.point_at(surface, across, down)
    match upset {
      :nothing => {}
      :wheel => tab.scroll_by(surface, 0.0, if turn % 2 == 0 { 30.0 } else { -30.0 })
      :heights => tab.press("h")
    }

    // The browser looks under a resting pointer a frame or two later.
    pointer = BoundingBox {
      x: sheet.x + across - 1.0,
      y: sheet.y + down - 1.0,
      width: 2.0,
      height: 2.0,
    }

    expect becomes_true(1s, () => tab.bounding_box(css(".hovered")).overlaps(pointer))
    box = tab.bounding_box(css(".hovered"))
    for _ in 0..2 {
      click_here(tab)
      expect tab.bounding_box(css("#cursor")) == box
      tab.press("escape")
    }

    if upset == :heights { tab.press("h") }
  }
}

test "a finger acts on the cell that it touches" {
  set_time_limit(120s)
  tab = open_fine_grid(3.0)
  side = tab.bounding_box("Polder map").width / 50.0
  for (column, row, name) in [(2.1, 3.1, "C4"), (10.9, 7.9, "K8"), (10.5, 7.5, "K8")] {
    tab.finger_down("Polder map", column * side, row * side)
    tab.finger_up()
    expect text_of(tab, ".next-end") == "From {name}: choose the other end"
    tab.press("escape")
  }
}
