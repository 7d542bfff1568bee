// The panel about the selected cell, and that cell's way out.
import test_tabs { BrowserTab, css }

import ../rules/flood { Flood }
import ../rules/grid { Cell }
import ../rules/plan { Plan }
import ../rules/sketches { is_piped, piped_plan, rough_plan, strip, studied, with_culverts }
import ../views/paths { middle_of, sides_round, strokes, traced_sides }
import ./helpers/controls { move_cursor_to }
import ./helpers/opening { open_plan, open_two_hollows }
import ./helpers/shown { drawn, text_of }
import ./helpers/side_views { check_side_view }
import ./helpers/wording { in_cubic_meters, in_meters }

with test_tabs

test "the chosen pond is outlined, and marked at its step on the timeline" {
  tab = open_two_hollows()
  tab.click("Pond 2")
  expect drawn(tab, ".chosen-shore")
    == "M120 20h20M120 20v20M140 20v20M120 40v20M140 40v20M120 60v20M140 60v20M120 80h20"
  plot = tab.bounding_box(css(".timeline .plot"))
  pin = tab.bounding_box(css(".timeline .gap-pin", text: "2"))
  expect ((pin.x + pin.width / 2.0 - plot.x) * 40.0 / plot.width).ceil() == 12.0
}

test "a pond's way out is drawn on the map and from the side" {
  tab = open_two_hollows()
  tab.click("Pond 2")
  expect tab.is_visible("Along the arrows, from G3 to outlet A3.")

  // G3, F2, E3, D4, C4, B3, A3.
  expect drawn(tab, ".way-out") == "M130 50L110 30L90 50L70 70L50 70L30 50L10 50"
  expect drawn(tab, ".route .land") == "M0 219V140h1V50h1V120h1V110h1V80h1V160h1V200h1V219z"
  expect drawn(tab, ".route .water") == "M0 200V50h1V50h1V80h1V80h1V80h1V160h1V200h1V200z"
}

test "the inspector has each cell's part, its pond's figures and its way out" {
  set_time_limit(120s)
  plan = each(rough_plan(1), rough_plan(8), piped_plan(1))
  (tab, study, grid) = (open_plan(plan), studied(plan), plan.baseline.grid)
  flood = study.after.flood
  for cell, height in plan.ground {
    name = grid.name_of(cell)
    move_cursor_to(tab, name)
    var title = "{name} {if plan.baseline.is_outlet[cell] { "is an outlet" } else { "stays dry" }}"
    var facts = "", start = cell
    for place, pond in study.after.ponds {
      sizes = "Spill level | {in_meters(pond.level)} | Volume | {in_cubic_meters(pond.volume)}"
      if pond.gap == cell {
        start = pond.cells.min_by(wet => plan.ground[wet]) else never
        title = "Pond {study.names[place]} spills at {name}"
        facts = "{sizes} | Deepest | {pond.level - plan.ground[start]} cm"
      } else if pond.cells.has(cell) {
        title = "{name} lies under pond {study.names[place]}"
        facts = "{sizes} | Depth here | {pond.level - height} cm"
      } else {
        continue
      }

      expect traced_sides(drawn(tab, ".chosen-shore")) == sides_round(grid, pond.cells)
    }

    expect text_of(tab, ".inspector h2") == title and text_of(tab, ".facts dt, .facts dd") == facts
    expect (tab.count(css(".chosen-shore")) == 0) == facts.is_empty()
    expect "{tab.value("Ground (m)")} m" == in_meters(height)
    check_way_out(tab, flood, start)
  }
}

fn check_way_out(tab: BrowserTab, flood: Flood, start: Cell) {
  (grid, route) = (flood.terrain.grid, flood.route(start))
  expect strokes(drawn(tab, ".way-out")) == [route.map(cell => middle_of(grid, cell))]
  expect tab.is_visible("Water that reaches this cell leaves the polder.") == (route.size == 1)
  if route.size == 1 {
    expect tab.count(css(".route")) == 0
    return
  }

  crossings = List
    .filled_by(route.size - 1, place => (route[place], route[place + 1]))
    .count(((from, to)) => is_piped(flood.terrain, from, to))
  expect tab.count(css(".crossing")) == crossings
  expect text_of(tab, ".route figcaption")
    == "Along the arrows, from {grid.name_of(start)} to outlet {grid.name_of(route[route.size - 1])}."
      + if crossings == 0 { "" } else { " Each upright bar is a culvert." }
  check_side_view(tab, ".route", flood, route)
}

// The route from G1 is G1, F1, D1, A1, and takes two of the four culverts.
fn open_dams() -> BrowserTab {
  pairs = [(3, 5), (0, 3), (1, 4), (3, 7)]
  open_plan(Plan("Dams", with_culverts(strip([0, 90, 90, 20, 90, 30, 40, 95], [0]), pairs), 20.0))
}

test "the inspector names an end's far ends, whether or not their culverts are used" {
  tab = open_dams()
  said = ["A1", "B1", "C1", "D1"].map(name => {
    move_cursor_to(tab, name)
    text_of(tab, ".far-ends")
  })

  expect said == [
    "A culvert joins A1 to D1.",
    "A culvert joins B1 to E1.",
    "",
    "Culverts join D1 to A1, F1 and H1.",
  ]
}

test "the side view marks a route's culverts between their ends, and the timeline has no marks" {
  tab = open_dams()
  move_cursor_to(tab, "G1")
  expect tab.count(css(".crossing")) == 2
  plot = tab.bounding_box(css(".route .plot"))
  for (label, share) in [("Culvert from F1 to D1", 0.5), ("Culvert from D1 to A1", 0.75)] {
    mark = tab.bounding_box(css(".route [aria-label='{label}']"))
    expect (mark.x + mark.width / 2.0 - plot.x - share * plot.width).abs() < 1.0
  }
}
