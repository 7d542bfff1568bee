// At every step through some rough polders, these compare the page with the flood that's proved.
import test_tabs { css }

import ./page_tests/helpers/opening { open_plan }
import ./page_tests/helpers/shown { drawn }
import ./rules/flood { Flood }
import ./rules/grid { Cell }
import ./rules/sketches { is_piped, piped_plan, rough_plan, studied }
import ./views/paths {
  arrows_in, cell_under, pointing, sides_round, sides_where, squared_cells, strokes, traced_sides,
}

with test_tabs

fn reached_by(flood: Flood, step: Int) -> List<Cell> {
  taken = flood.order[..step]
  flood.terrain.cells().filter(cell => {
    flood.terrain.is_outlet[cell]
      or flood.terrain.grid.neighbors(cell).any(other => taken.has(other))
      or taken.any(other => is_piped(flood.terrain, cell, other))
  })
}

test "the map has each step's frontier and water" {
  set_time_limit(120s)
  plan = each(rough_plan(1), rough_plan(4), rough_plan(9), piped_plan(1))
  (tab, study, grid) = (open_plan(plan), studied(plan), plan.survey.grid)
  flood = study.after.flood
  depths = flood.order.map(cell => max(flood.depth(cell), study.before.flood.depth(cell)))
  deepest = depths.max() else never
  expect tab.texts(css(".legend li"))[1] == "0 to {deepest} cm deep"
  for step in 0..=grid.size() {
    tab.type("Step", "{step}")
    reached = reached_by(flood, step)
    expect squared_cells(grid, drawn(tab, ".map .unseen"))
      == plan.survey.cells().filter(cell => not reached.has(cell))
    expect squared_cells(grid, drawn(tab, ".map .frontier"))
      == reached.filter(cell => not flood.order[..step].has(cell))
    expect drawn(tab, ".frontier-wash") == drawn(tab, ".map .frontier")
    if 0 < step < grid.size() {
      expect squared_cells(grid, drawn(tab, ".latest")) == [flood.order[step - 1]]
    } else {
      expect tab.count(css(".latest")) == 0
    }

    // Each blue stands for a fifth of the legend's depth.
    wet = reached.filter(cell => flood.depth(cell) > 0)
    expect traced_sides(drawn(tab, ".shore")) == sides_round(grid, wet)
    for band in 0..5 {
      expect squared_cells(grid, drawn(tab, ".map .water-{band}"))
        == wet.filter(cell => band * deepest < flood.depth(cell) * 5 <= (band + 1) * deepest)
    }
  }
}

test "each cell that's been reached has its arrow, in its outlet's color" {
  set_time_limit(120s)
  plan = each(rough_plan(1), rough_plan(4), rough_plan(9), piped_plan(1))
  (tab, flood, grid) = (open_plan(plan), studied(plan).after.flood, plan.survey.grid)
  outlets = plan.survey.cells().filter(cell => plan.survey.is_outlet[cell])
  for step in 0..=grid.size() {
    tab.type("Step", "{step}")

    // Arrows are drawn in another place when there are no heights to keep clear of.
    if step % 10 == 9 { tab.click("Heights") }
    reached = reached_by(flood, step)
    for hue in 0..6 {
      cells =
        reached.filter(cell => (outlets.find(flood.drains[cell].outlet) else never) % 6 == hue)
      expect arrows_in(grid, drawn(tab, ".arrows.outlet-{hue}"))
        == cells
          .filter_map(cell => some((cell, try flood.drains[cell].next)))
          .filter(((cell, next)) => not is_piped(flood.terrain, cell, next))
    }

    expect traced_sides(drawn(tab, ".divides")) == sides_where(grid, (cell, beside) => {
      other = beside else return false
      reached.has(cell)
        and reached.has(other)
        and flood.drains[cell].outlet != flood.drains[other].outlet
    })
  }
}

test "each culvert is drawn, with its direction once the search has used it" {
  plan = piped_plan(each(1, 4, 9))
  (tab, flood, grid) = (open_plan(plan), studied(plan).after.flood, plan.survey.grid)
  ends = plan.culverts.list.map(culvert => (culvert.first, culvert.second))
  expect strokes(drawn(tab, ".pipes"))
      .map(line => (cell_under(grid, line[0]), cell_under(grid, line[1])))
    == ends
  expect tab.texts(css(".legend li")).has("Culvert") and drawn(tab, ".directions") != ""
  for step in 0..=grid.size() {
    tab.type("Step", "{step}")
    if step % 10 == 9 { tab.click("Heights") }
    used = reached_by(flood, step)
      .filter_map(cell => some((cell, try flood.drains[cell].next)))
      .filter(((cell, next)) => is_piped(flood.terrain, cell, next))
    heads = strokes(drawn(tab, ".directions"))
    expect heads.size == used.size
    expect used.all(((from, to)) => heads.any(head => pointing(grid, head, from, to)))
  }
}

test "a pond's number appears on its gap as that's taken" {
  plan = rough_plan(each(1, 7, 8))
  (tab, study, grid) = (open_plan(plan), studied(plan), plan.survey.grid)
  for step in 0..=grid.size() {
    tab.type("Step", "{step}")
    taken = study.after.flood.order[..step]
    found = study.listing.filter(place => taken.has(study.after.ponds[place].gap))
    names = found.map(place => study.names[place])
    expect tab.texts(css(".map .gap-pin:not(.is-minor)")).sorted() == names.sorted()
    expect tab.texts(css(".ponds .gap-pin:not(.unreached)")) == names
  }
}
