// These read the map's drawing back.
import test_tabs { css }

import ./page_tests/helpers/opening { open_plan, open_two_hollows, paste_polder }
import ./page_tests/helpers/shown { figures, text_of }
import ./rules/plan { Plan }
import ./rules/sketches { culverts_of, terrain_of }
import ./rules/terrain { Height }

with test_tabs

test "with corners closed, water can't slip between two diagonal cells" {
  tab = open_two_hollows()
  paste_polder(tab, "0 5\n5 1")
  tab.click("Use the lowest edge cell")
  expect text_of(tab, ".ponds header p") == "0 m³ on 0 m²"
  tab.click("Diagonal flow")
  expect figures(tab, ".ponds") == "1 | B1 | 5.00 m | 625 m² | 2,500 m³"
}

test "the page fits a phone" {
  tab = open_two_hollows()
  tab.resize(360, 760)
  tab.click("Pond 1")
  tab.click("Lower 25 cm")
  expect not tab.overflows_horizontally(css("html"))
}

// The legend is at its longest, with earthworks, a culvert and a tied gap that's selected.
test "at 1440 × 900 a square grid leaves the timeline in sight, with or without its heights" {
  set_time_limit(120s)
  side = each(10, 40, 64)
  ground = List.filled_by(side * side, cell => Height(if cell % side < 4 { -150 } else { -1260 }))
  plan = Plan("Square", terrain_of(side, ground, [0]), 25.0)
  tab = open_plan(Plan { ..plan, culverts: culverts_of(plan.survey.grid, [(5, 8)]) })
  tab.resize(1440, 900)
  tab.click("Pond 1")
  expect tab.is_visible("Tied with it")
  for _ in ["as it opens", "the other way"] {
    timeline = tab.bounding_box(css(".timeline"))
    expect tab.bounding_box(css(".masthead")).y > 0.0 and timeline.y + timeline.height <= 900.0
    tab.click("Heights")
  }
}
