// The frontier, the water, the arrows and the culverts' directions on the map. They're compared
// with an example that's worked out by hand, and then with the flood that's proved, at every step.
import test_tabs { BrowserTab, css }

import ../rules/flood { Flood }
import ../rules/grid { Cell, Grid }
import ../rules/sketches { is_piped, piped_plan, rough_plan, studied }
import ../views/paths {
  arrows_in, cell_under, pointing, sides_round, sides_where, squared_cells, strokes, traced_sides,
}
import ./helpers/controls { click_cell, download }
import ./helpers/opening { open_plan, open_two_hollows }
import ./helpers/shown { drawn, text_of }

with test_tabs

const two_hollows = Grid { columns: 8, rows: 5 }

// Names the cells that a layer of the map covers, in reading order.
fn cells_of(tab: BrowserTab, layer: Str) -> Text {
  squared_cells(two_hollows, drawn(tab, layer)).map(cell => two_hollows.name_of(cell)).join(" ")
}

// Draws the first outlet's arrows again as text, with a line for each row.
fn arrows(tab: BrowserTab) -> List<Text> {
  glyphs = ["↖", "↑", "↗", "←", "·", "→", "↙", "↓", "↘"]
  var cells = List.filled(40, Text("·"))
  for (from, to) in arrows_in(two_hollows, drawn(tab, ".arrows.outlet-0")) {
    (across, down) = (to % 8 - from % 8, to / 8 - from / 8)
    cells[from] = glyphs[down * 3 + across + 4]
  }

  cells.chunks(8).map(row => row.join(""))
}

test "the map shows the search as far as it has got" {
  tab = open_two_hollows()
  tab.type("Step", "2")
  expect cells_of(tab, ".map .latest") == "B3"
  expect cells_of(tab, ".map .frontier") == "A2 B2 C2 C3 A4 B4 C4"
  expect cells_of(tab, ".map .unseen").words().list().size == 31
  expect arrows(tab) == ["········", "↓↙↙·····", "·←←·····", "↑↖↖·····", "········"]
  expect drawn(tab, ".shore") == "" and text_of(tab, ".map .gap-pin") == ""
  tab.type("Step", "5")
  expect text_of(tab, ".map .gap-pin") == "1"
}

test "the finished map has every arrow, and deeper water is darker" {
  tab = open_two_hollows()
  expect arrows(tab) == ["↘↓↙↓↙↙↙↙", "↓↙↙↓↙↙←←", "·←←↙↙←↖↖", "↑↖↖←←↖↑↖", "↗↑↖↖↖↖↑↖"]
  expect [0, 1, 2, 3, 4].map(band => cells_of(tab, ".map .water-{band}"))
    == ["G4", "E2 D4", "D2 G2 E3", "D3", "G3"]
}

test "a second outlet has its own arrows, its share of the bar and its cells in the download" {
  tab = open_two_hollows()
  tab.click("Outlet")
  click_cell(tab, "H3")
  tab.type("Ground (m)", "-1.5")
  tab.press("enter")
  tab.click("To the end")
  expect arrows(tab) == ["↘↓↙↓↙···", "↓↙↙↓↙···", "·←←↙↙···", "↑↖↖←←···", "↗↑↖↖↖↖··"]
  share = tab.bounding_box(css(".shares .outlet-1")).width / tab.bounding_box(css(".shares")).width
  expect (share * 40.0).round() == 14.0
  expect download(tab, "Each cell's outlet").lines()[4] == "A3,A3,A3,A3,A3,A3,H3,H3"
}

fn reached_by(flood: Flood, step: Int) -> List<Cell> {
  taken = flood.order[..step]
  flood.terrain.cells().filter(cell => {
    flood.terrain.is_outlet[cell]
      or flood.terrain.grid.neighbors(cell).any(other => taken.has(other))
      or taken.any(other => is_piped(flood.terrain, cell, other))
  })
}

test "the map has each step's frontier and water" {
  set_time_limit(120s)
  plan = each(rough_plan(1), rough_plan(4), rough_plan(9), piped_plan(1))
  (tab, study, grid) = (open_plan(plan), studied(plan), plan.baseline.grid)
  flood = study.after.flood
  depths = flood.order.map(cell => max(flood.depth(cell), study.before.flood.depth(cell)))
  deepest = depths.max() else never
  expect tab.texts(css(".legend li"))[1] == "0 to {deepest} cm deep"
  for step in 0..=grid.size() {
    tab.type("Step", "{step}")
    reached = reached_by(flood, step)
    expect squared_cells(grid, drawn(tab, ".map .unseen"))
      == plan.baseline.cells().filter(cell => not reached.has(cell))
    expect squared_cells(grid, drawn(tab, ".map .frontier"))
      == reached.filter(cell => not flood.order[..step].has(cell))
    expect drawn(tab, ".frontier-wash") == drawn(tab, ".map .frontier")
    if 0 < step < grid.size() {
      expect squared_cells(grid, drawn(tab, ".latest")) == [flood.order[step - 1]]
    } else {
      expect tab.count(css(".latest")) == 0
    }

    // Each blue stands for a fifth of the legend's depth.
    wet = reached.filter(cell => flood.depth(cell) > 0)
    expect traced_sides(drawn(tab, ".shore")) == sides_round(grid, wet)
    for band in 0..5 {
      expect squared_cells(grid, drawn(tab, ".map .water-{band}"))
        == wet.filter(cell => band * deepest < flood.depth(cell) * 5 <= (band + 1) * deepest)
    }
  }
}

test "each cell that's been reached has its arrow, in its outlet's color" {
  set_time_limit(120s)
  plan = each(rough_plan(1), rough_plan(4), rough_plan(9), piped_plan(1))
  (tab, flood, grid) = (open_plan(plan), studied(plan).after.flood, plan.baseline.grid)
  outlets = plan.baseline.cells().filter(cell => plan.baseline.is_outlet[cell])
  for step in 0..=grid.size() {
    tab.type("Step", "{step}")

    // Arrows are drawn in another place when there are no heights to keep clear of.
    if step % 10 == 9 { tab.click("Heights") }
    reached = reached_by(flood, step)
    for hue in 0..6 {
      cells =
        reached.filter(cell => (outlets.find(flood.drains[cell].outlet) else never) % 6 == hue)
      expect arrows_in(grid, drawn(tab, ".arrows.outlet-{hue}"))
        == cells
          .filter_map(cell => some((cell, try flood.drains[cell].next)))
          .filter(((cell, next)) => not is_piped(flood.terrain, cell, next))
    }

    expect traced_sides(drawn(tab, ".divides")) == sides_where(grid, (cell, beside) => {
      other = beside else return false
      reached.has(cell)
        and reached.has(other)
        and flood.drains[cell].outlet != flood.drains[other].outlet
    })
  }
}

test "each culvert is drawn, with its direction once the search has used it" {
  plan = piped_plan(each(1, 4, 9))
  (tab, flood, grid) = (open_plan(plan), studied(plan).after.flood, plan.baseline.grid)
  ends = plan.culverts.list.map(culvert => (culvert.first, culvert.second))
  expect strokes(drawn(tab, ".pipes"))
      .map(line => (cell_under(grid, line[0]), cell_under(grid, line[1])))
    == ends
  expect tab.texts(css(".legend li")).has("Culvert") and drawn(tab, ".directions") != ""
  for step in 0..=grid.size() {
    tab.type("Step", "{step}")
    if step % 10 == 9 { tab.click("Heights") }
    used = reached_by(flood, step)
      .filter_map(cell => some((cell, try flood.drains[cell].next)))
      .filter(((cell, next)) => is_piped(flood.terrain, cell, next))
    heads = strokes(drawn(tab, ".directions"))
    expect heads.size == used.size
    expect used.all(((from, to)) => heads.any(head => pointing(grid, head, from, to)))
  }
}
