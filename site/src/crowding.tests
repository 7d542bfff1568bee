// The timeline's pins, where there's no room for them all.
import random
import test_tabs { BrowserTab, css, wait }

import ./page_tests/helpers/opening { open_plan }
import ./page_tests/helpers/shown { text_of }
import ./rules/plan { Plan }
import ./rules/sketches { studied, terrain_of }
import ./rules/terrain { Height }

with test_tabs

// The largest grid, which is 1.00 m high after the start of its first row.
fn open_plain(start: [Height]) -> BrowserTab {
  ground: List<Height> = List.filled_by(4096, cell => start.get(cell) else 100)
  open_plan(Plan("Plain", terrain_of(64, ground, [0]), 10.0))
}

test "of two pins that would overlap, the timeline has only the larger pond's" {
  set_time_limit(120s)
  tab = open_plain([0, 50, 40, 55, 10])
  expect text_of(tab, ".timeline .gap-pin") == "1"
  expect text_of(tab, ".map .gap-pin") == "1 | 2" and text_of(tab, ".ponds .gap-pin") == "1 | 2"
  tab.click("Pond 1")
  wait(1s)
  expect tab.value("Step") == "4" and text_of(tab, ".route .gap-pin") == "1 | 2"

  // Pond 2 is then the larger.
  tab.type("Ground (m)", "0.51")
  tab.click("Set")
  tab.press_in("Polder map", "right")
  tab.type("Ground (m)", "0.45")
  tab.click("Set")
  expect text_of(tab, ".timeline .gap-pin") == "2"
}

test "a pin that's well above another stays" {
  set_time_limit(120s)
  expect text_of(open_plain([0, 20, 10, 55, 10]), ".timeline .gap-pin") == "1 | 2"
}

test "a puddle's pin hides no other" {
  set_time_limit(120s)
  tab = open_plain([0, 50, 46, 46, 46, 55, 45])
  expect text_of(tab, ".timeline .gap-pin") == "1"
  tab.type("Hide puddles", "5 cm")
  expect text_of(tab, ".timeline .gap-pin") == "2"
}

test "at any width no pins overlap, and one is missing only if a larger pond's is in its way" {
  set_time_limit(120s)
  var dice = random.new(each(1, 2))
  ground = List.filled_by(4096, cell => Height(cell / 64 + cell % 64 + dice.below(12)))
  plan = Plan("Noisy", terrain_of(64, ground, [0], joins_corners: false), 10.0)
  (tab, outcome) = (open_plan(plan), studied(plan).after)
  var counts = List<Int>()
  for width in [320, 340, 380, 410, 440, 500, 540, 600, 700, 780, 860, 950, 1060, 1920] {
    tab.resize(width, 900)
    names = tab.texts(css(".timeline .gap-pin")).filter_map(name => name.to_int())
    boxes = tab.bounding_boxes(css(".timeline .gap-pin"))
    water = tab.bounding_box(css(".timeline .water"))
    for at, box in boxes { expect not boxes[..at].any(other => other.overlaps(box)) }
    for place, pond in outcome.ponds[..10] {
      if names.has(place + 1) { continue }
      x = water.x + water.width * (F64(outcome.flood.step_of(pond.gap)) - 0.5) / 4096.0
      larger = boxes[..names.count(name => name <= place)]
      expect larger.any(box => (box.x + box.width / 2.0 - x).abs() < 21.0)
    }

    counts.push(names.size)
  }

  expect counts[0] < counts[counts.size - 1]
}
