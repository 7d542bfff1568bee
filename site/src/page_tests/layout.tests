// Which panels there are, and that the page fits its window.
import test_tabs { css }

import ../rules/plan { Plan }
import ../rules/sketches { culverts_of, strip, terrain_of }
import ../rules/terrain { Height }
import ./helpers/opening { open_plan, open_two_hollows }
import ./helpers/shown { text_of }

with test_tabs

test "the introduction gives way to the inspector and to the comparison" {
  tab = open_plan(Plan("Slope", strip([0, 10], [0]), 20.0))
  expect text_of(tab, ".panel h2") == "Which cell holds the water back? | Ponds | Outlets"
  tab.click("Outlet A1")
  tab.click("Lower 10 cm")
  expect text_of(tab, ".panel h2") == "A1 is an outlet | What changed | Ponds | Outlets"
  tab.click("Deselect")
  expect text_of(tab, ".panel h2") == "What changed | Ponds | Outlets"
}

test "the page fits a phone" {
  tab = open_two_hollows()
  tab.resize(360, 760)
  tab.click("Pond 1")
  tab.click("Lower 25 cm")
  expect not tab.overflows_horizontally(css("html"))
}

// The legend is at its longest, with earthworks, a culvert and a tied gap that's selected.
test "at 1440 × 900 a square grid leaves the timeline in sight, with or without its heights" {
  set_time_limit(120s)
  side = each(10, 40, 64)
  ground = List.filled_by(side * side, cell => Height(if cell % side < 4 { -150 } else { -1260 }))
  plan = Plan("Square", terrain_of(side, ground, [0]), 25.0)
  tab = open_plan(Plan { ..plan, culverts: culverts_of(plan.baseline.grid, [(5, 8)]) })
  tab.resize(1440, 900)
  tab.click("Pond 1")
  expect tab.is_visible("Tied with it")
  for _ in ["as it opens", "the other way"] {
    timeline = tab.bounding_box(css(".timeline"))
    expect tab.bounding_box(css(".masthead")).y > 0.0 and timeline.y + timeline.height <= 900.0
    tab.click("Heights")
  }
}
