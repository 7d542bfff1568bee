import ./pond_changes { Fate }
import ./ponds { Pond }
import ./sketches { Sketch, describe_row, piped_plan, rough_plan, strip, studied }
import ./terrain { Height }

// Compares two strips that have their outlet in the first cell.
fn compare(before: [Height], after: [Height]) -> Study {
  Study.of(Plan { ..Plan("Strip", strip(before, [0]), 10.0), ground: after })
    else panic("it has an outlet")
}

fn changes(study: Study) -> List<Text> { study.changes.map(describe_row) }

test "a pond keeps its number when it's no longer the largest" {
  study = compare([0, 30, 10, 90, 40], [0, 30, 10, 50, 40])
  expect study.names == ["2", "1"] and changes(study) == ["1 smaller: 50 to 10"]
}

test "a pond can drain, grow or appear" {
  expect changes(compare([0, 30, 10], [0, 10, 10])) == ["1 drained: 20 to 0"]
  expect changes(compare([0, 30, 10], [0, 30, 5])) == ["1 larger: 20 to 25"]
  expect changes(compare([0, 30, 10, 50, 60], [0, 30, 10, 50, 45])) == ["2 new: 0 to 5"]
}

test "a pond can split, and ponds can merge" {
  split = compare([0, 50, 10, 40, 20], [0, 15, 10, 40, 20])
  expect split.names == ["1a", "1b"] and changes(split) == ["1 split: 80 to 25"]
  merged = compare([0, 15, 10, 40, 20], [0, 50, 10, 40, 20])
  expect merged.names == ["1"] and changes(merged) == ["1 + 2 merged: 25 to 80"]
}

test "a pond at a new level has changed, even with the same volume" {
  expect changes(compare([0, 30, 10], [0, 20, 0])) == ["1 reshaped: 20 to 20"]
}

test "a pond that covers other cells has changed, even with the same level and volume" {
  expect changes(compare([0, 30, 20, 20], [0, 30, 10, 30])) == ["1 reshaped: 20 to 20"]
}

test "lowering a cell never raises a level, and the changes add up" (
  sketch: Sketch,
  at: u8,
  depth: u8,
) {
  var plan = Plan("Sketch", sketch.terrain(), 10.0)
  cell = Int(at) % plan.ground.size
  plan.set_height(cell, plan.ground[cell] - depth)
  study = Study.of(plan) else panic("it has an outlet")
  for other, drain in study.after.flood.drains {
    expect drain.level <= study.before.flood.drains[other].level
  }

  expect study.changes.sum(change => change.family.volume_after - change.family.volume_before)
    == study.after.volume() - study.before.volume()
  expect Set.of(study.names).size == study.after.ponds.size and not study.names.has("")
}

test "adding a culvert never raises a level" (sketch: Sketch, a: u8, b: u8) {
  var plan = Plan("Sketch", sketch.terrain(), 10.0)
  size = plan.ground.size
  plan.culverts.add(plan.baseline.grid, Int(a) % size, Int(b) % size) catch _ { return }
  study = studied(plan)
  for cell, drain in study.after.flood.drains {
    expect drain.level <= study.before.flood.drains[cell].level
  }
}

// The places of all the earlier and later ponds that shared cells link to an earlier one.
fn linked_to(study: Study, place: Int) -> (List<Int>, List<Int>) {
  (before, after) = (study.before.ponds, study.after.ponds)
  var earlier: List<Int> = [place], later = List<Int>()
  for _ in before {
    for i, one in before {
      for j, other in after {
        if (earlier.has(i) or later.has(j)) and one.cells.any(cell => other.cells.has(cell)) {
          if not earlier.has(i) { earlier.push(i) }
          if not later.has(j) { later.push(j) }
        }
      }
    }
  }

  (earlier.sorted(), later.sorted())
}

// This is none for a pond that's as it was.
fn plain_fate(earlier: [Pond], later: [Pond]) -> Text? {
  match (earlier, later) {
    (_, []) => "drained"
    ([one], [other]) if other.volume < one.volume => "smaller"
    ([one], [other]) if other.volume > one.volume => "larger"
    ([one], [other]) if (one.level, one.cells.sorted()) == (other.level, other.cells.sorted()) =>
      none
    ([_], [_, _, ..]) => "split"
    ([_, _, ..], [_]) => "merged"
    else => "reshaped"
  }
}

// Works out the later ponds' places and names, and the comparison's rows, as README.md has them.
fn plain_comparison(study: Study) -> (List<(Int, Text)>, List<Text>) {
  var named = List<(Int, Text)>(), rows = List<Text>()
  for place, _ in study.before.ponds {
    (earlier, later) = linked_to(study, place)
    if earlier[0] != place { continue }
    for piece, index in later {
      named.push(
        (index, if later.size == 1 { "{place + 1}" } else { "{place + 1}{Char(u8(97 + piece))}" })
      )
    }

    (was, now) = (earlier.map(i => study.before.ponds[i]), later.map(j => study.after.ponds[j]))
    fate = plain_fate(was, now) else continue
    name = match earlier.map(i => "{i + 1}") {
      [a, b, c, _, ..] => "{a} + {b} + {c} + {earlier.size - 3} more"
      few => few.join(" + ")
    }

    rows.push("{name} {fate}: {was.sum(pond => pond.volume)} to {now.sum(pond => pond.volume)}")
  }

  var number: Int = study.before.ponds.size
  for index, pond in study.after.ponds {
    if named.any(entry => entry.0 == index) { continue }
    number += 1
    named.push((index, "{number}"))
    rows.push("{number} new: 0 to {pond.volume}")
  }

  (named, rows)
}

test "ponds are matched and named as a plain search for shared cells has them" (seed: u32) {
  study = studied(each(rough_plan(seed), piped_plan(seed)))
  (named, rows) = plain_comparison(study)
  expect study.listing.map(place => (place, study.names[place])) == named
  expect changes(study) == rows
}

test "rough plans have ponds of every fate" {
  var seen = Set<Fate>()
  for seed in 0..100 {
    for change in studied(rough_plan(seed)).changes { seen.add(change.fate) }
  }

  expect Fate.all.filter(fate => not seen.has(fate)) == []
}
