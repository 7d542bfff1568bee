import ./sketches { Sketch, strip }
import ./terrain { Height }

// Compares two strips that have their outlet in the first cell.
fn compare(before: [Height], after: [Height]) -> Study {
  Study.of(Plan { ..Plan("Strip", strip(before, [0]), 10.0), ground: after })
    else panic("it has an outlet")
}

fn changes(study: Study) -> List<Text> {
  study.changes.map(change => "{change.name} {change.fate.name}: {change.before} to {change.after}")
}

test "a pond keeps its number when it's no longer the largest" {
  study = compare([0, 30, 10, 90, 40], [0, 30, 10, 50, 40])
  expect study.names == ["2", "1"] and changes(study) == ["1 smaller: 50 to 10"]
}

test "a pond can drain, grow or appear" {
  expect changes(compare([0, 30, 10], [0, 10, 10])) == ["1 drained: 20 to 0"]
  expect changes(compare([0, 30, 10], [0, 30, 5])) == ["1 larger: 20 to 25"]
  expect changes(compare([0, 30, 10, 50, 60], [0, 30, 10, 50, 45])) == ["2 new: 0 to 5"]
}

test "a pond can split, and ponds can merge" {
  split = compare([0, 50, 10, 40, 20], [0, 15, 10, 40, 20])
  expect split.names == ["1a", "1b"] and changes(split) == ["1 split: 80 to 25"]
  merged = compare([0, 15, 10, 40, 20], [0, 50, 10, 40, 20])
  expect merged.names == ["1"] and changes(merged) == ["1 + 2 merged: 25 to 80"]
}

test "a pond at a new level has changed, even with the same volume" {
  expect changes(compare([0, 30, 10], [0, 20, 0])) == ["1 reshaped: 20 to 20"]
}

test "lowering a cell never raises a level, and the changes add up" (
  sketch: Sketch,
  at: u8,
  depth: u8,
) {
  var plan = Plan("Sketch", sketch.terrain(), 10.0)
  cell = Int(at) % plan.ground.size
  plan.set_height(cell, plan.ground[cell] - depth)
  study = Study.of(plan) else panic("it has an outlet")
  for other, drain in study.after.flood.drains {
    expect drain.level <= study.before.flood.drains[other].level
  }

  expect study.changes.sum(change => change.after - change.before)
    == study.after.volume() - study.before.volume()
  expect Set.of(study.names).size == study.after.ponds.size and not study.names.has("")
}
