// The timeline, and its pins where there's no room for them all.
import random
import test_tabs { BrowserTab, css, open_tab, wait }

import ../rules/plan { Plan }
import ../rules/sketches { rough_plan, studied, terrain_of }
import ../rules/terrain { Height }
import ./helpers/opening { open_plan, open_two_hollows }
import ./helpers/shown { drawn, text_of }
import ./helpers/side_views { check_side_view }

with test_tabs

test "dragging the timeline stops the replay at that step" {
  tab = open_tab("/")
  tab.type("Step", "300")
  wait(1s)
  expect tab.is_visible("Step 300 of 540") and tab.is_visible("Play")
}

test "the timeline has the ground and the level in the order of the search" {
  tab = open_two_hollows()
  expect drawn(tab, ".timeline .land").contains("V200h1V160h1V140h1V120h1V80h1V110h1V150h1")
  expect drawn(tab, ".timeline .water").contains("V200h1V160h1V140h1V120h1V80h1V80h1V80h1")
}

test "the timeline has every cell, and each pond's number stands on its gap" {
  plan = rough_plan(each(1, 8))
  (tab, study) = (open_plan(plan), studied(plan))
  flood = study.after.flood
  check_side_view(tab, ".timeline", flood, flood.order)
  water = tab.bounding_box(css(".timeline .water"))
  relief = flood.terrain.highest() - flood.terrain.lowest()
  for place, pond in study.after.ponds {
    pin = tab.bounding_box(css(".timeline .gap-pin", text: study.names[place]))
    x = water.x + water.width * (F64(flood.step_of(pond.gap)) - 0.5) / F64(flood.size())
    y = water.y + water.height * F64(flood.terrain.highest() - pond.level) / F64(relief)
    expect (pin.x + pin.width / 2.0 - x).abs() < 1.0 and 0.0 < y - (pin.y + pin.height) < 4.0
  }
}

// The largest grid, which is 1.00 m high after the start of its first row.
fn open_plain(start: [Height]) -> BrowserTab {
  ground: List<Height> = List.filled_by(4096, cell => start.get(cell) else 100)
  open_plan(Plan("Plain", terrain_of(64, ground, [0]), 10.0))
}

test "of two pins that would overlap, the timeline has only the larger pond's" {
  set_time_limit(120s)
  tab = open_plain([0, 50, 40, 55, 10])
  expect text_of(tab, ".timeline .gap-pin") == "1"
  expect text_of(tab, ".map .gap-pin") == "1 | 2" and text_of(tab, ".ponds .gap-pin") == "1 | 2"
  tab.click("Pond 1")
  wait(1s)
  expect tab.value("Step") == "4" and text_of(tab, ".route .gap-pin") == "1 | 2"

  // Pond 2 is then the larger.
  tab.type("Ground (m)", "0.51")
  tab.click("Set")
  tab.press_in("Polder map", "right")
  tab.type("Ground (m)", "0.45")
  tab.click("Set")
  expect text_of(tab, ".timeline .gap-pin") == "2"
}

test "a pin that's well above another stays" {
  set_time_limit(120s)
  expect text_of(open_plain([0, 20, 10, 55, 10]), ".timeline .gap-pin") == "1 | 2"
}

test "a puddle's pin hides no other" {
  set_time_limit(120s)
  tab = open_plain([0, 50, 46, 46, 46, 55, 45])
  expect text_of(tab, ".timeline .gap-pin") == "1"
  tab.type("Hide puddles", "5 cm")
  expect text_of(tab, ".timeline .gap-pin") == "2"
}

test "at any width no pins overlap, and one is missing only if a larger pond's is in its way" {
  set_time_limit(120s)
  var dice = random.new(each(1, 2))
  ground = List.filled_by(4096, cell => Height(cell / 64 + cell % 64 + dice.below(12)))
  plan = Plan("Noisy", terrain_of(64, ground, [0], joins_corners: false), 10.0)
  (tab, outcome) = (open_plan(plan), studied(plan).after)
  var counts = List<Int>()
  for width in [320, 340, 380, 410, 440, 500, 540, 600, 700, 780, 860, 950, 1060, 1920] {
    tab.resize(width, 900)
    names = tab.texts(css(".timeline .gap-pin")).filter_map(name => name.to_int())
    boxes = tab.bounding_boxes(css(".timeline .gap-pin"))
    water = tab.bounding_box(css(".timeline .water"))
    for at, box in boxes { expect not boxes[..at].any(other => other.overlaps(box)) }
    for place, pond in outcome.ponds[..10] {
      if names.has(place + 1) { continue }
      x = water.x + water.width * (F64(outcome.flood.step_of(pond.gap)) - 0.5) / 4096.0
      larger = boxes[..names.count(name => name <= place)]
      expect larger.any(box => (box.x + box.width / 2.0 - x).abs() < 21.0)
    }

    counts.push(names.size)
  }

  expect counts[0] < counts[counts.size - 1]
}
