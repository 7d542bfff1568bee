// Sorts heights and depths into the bands that map.css gives colors to.
import ../rules/terrain { Height }

pub const ground_bands = 12
pub const water_bands = 5
pub const outlet_hues = 6

// Each band has an equal share of the cells. On an even scale the dikes would use up the colors,
// and the polder's floor would look flat.
pub fn ground_limits(ground: [Height]) -> List<Height> {
  sorted = ground.sorted()
  List.filled_by(ground_bands - 1, band => sorted[(band + 1) * (sorted.size - 1) / ground_bands])
}

// A height that spans several bands gets the middle one.
pub fn ground_band(limits: [Height], height: Height) -> Int {
  (limits.count(limit => limit < height) + limits.count(limit => limit <= height)) / 2
}

pub fn water_band(depth: Int, deepest: Int) -> Int {
  require 0 < depth <= deepest
  claim 0 <= result < water_bands

  (depth * water_bands - 1) / deepest
}

expect [1, 20, 21, 100].map(depth => water_band(depth, 100)) == [0, 0, 1, 4]

test "a high dike doesn't flatten the floor" {
  ground: List<Height> = [0, 1, 2, 3, 900]
  expect ground.map(height => ground_band(ground_limits(ground), height)) == [1, 3, 6, 9, 11]
}
