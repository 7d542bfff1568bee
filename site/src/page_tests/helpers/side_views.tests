// Checks the drawing that the timeline and the inspector's route share.
import test_tabs { BrowserTab, css }

import ../../rules/flood { Flood }
import ../../rules/grid { Cell }
import ../../views/paths { strokes }
import ./shown { drawn, text_of }
import ./wording { in_meters }

// The height of each unit of a side view's path, from left to right.
fn skyline(path: Str) -> List<Int> {
  points = strokes(path)[0]
  List.filled_by(points.size / 2 - 1, place => -points[2 * place + 1].1)
}

pub fn check_side_view(tab: BrowserTab, part: Str, flood: Flood, cells: [Cell]) {
  ground = cells.map(cell => Int(flood.terrain.ground[cell]))
  levels = cells.map(cell => Int(flood.drains[cell].level))
  expect skyline(drawn(tab, "{part} .land")) == ground
  expect skyline(drawn(tab, "{part} .water")) == levels
  (lowest, highest) = (ground.min() else never, levels.max() else never)
  expect text_of(tab, "{part} .axis span") == "{in_meters(highest)} | {in_meters(lowest)}"

  // All of it is in view, with as much room above as below.
  box = tab.attribute(css("{part} .plot svg"), "viewBox") else ""
  [0, top, width, height] = box.words().list().filter_map(word => word.to_int()) else never
  expect width == cells.size and 0 < -highest - top and -highest - top == top + height + lowest
}
