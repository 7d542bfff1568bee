// A side view of some cells, set in a line. A cell is one unit wide, and a centimeter is one unit
// high. SVG's y runs downward, so it's minus the height.
import ../rules/flood { Flood }
import ../rules/grid { Cell }

// `ground` and `water` are paths, and the ground is drawn over the water.
pub data Section { lowest: Int, highest: Int, ground: Text, water: Text }

pub fn Section.through(flood: Flood, cells: [Cell]) -> Section {
  require not cells.is_empty()

  grounds = cells.map(cell => Int(flood.terrain.ground[cell]))
  levels = cells.map(cell => Int(flood.drains[cell].level))
  (lowest, highest) = (grounds.min() else never, levels.max() else never)
  floor = lowest - margin(lowest, highest)
  Section { lowest, highest, ground: skyline(grounds, floor), water: skyline(levels, lowest) }
}

fn margin(lowest: Int, highest: Int) -> Int { (highest - lowest) / 8 + 1 }

pub fn Section.top(self) -> Int { @highest + margin(@lowest, @highest) }
pub fn Section.height(self) -> Int { @highest - @lowest + 2 * margin(@lowest, @highest) }

// How far down the drawing a height is, as a percentage.
pub fn Section.percent_down(self, height: Int) -> F64 {
  F64(@top() - height) * 100.0 / F64(@height())
}

fn skyline(heights: [Int], floor: Int) -> Text {
  var path = "M0 {-floor}"
  for height in heights { path.add("V{-height}h1") }
  path + "V{-floor}z"
}
