// Matches the ponds from before some earthworks with those from after them. A pond can shrink,
// split, merge, vanish or appear, so they're compared in families: ponds that are linked by having
// covered the same ground.
import ./ponds { Pond }

// `before` and `after` are places in the two lists of ponds.
pub data Family {
  before: List<Int> = [],
  after: List<Int> = [],
  volume_before: Int = 0,
  volume_after: Int = 0,
}

// Each of `overlaps` has the places of an earlier and a later pond that share a cell.
pub fn find(before: [Pond], after: [Pond], overlaps: [(Int, Int)]) -> List<Family> {
  // The comparison neither loses water nor invents it.
  claim result.sum(family => family.volume_before) == before.sum(pond => pond.volume)
  claim result.sum(family => family.volume_after) == after.sum(pond => pond.volume)

  labels = label_families(before.size, after.size, overlaps)
  var families = Map<Int, Family>()
  for index, pond in before {
    invariant families.values().sum(family => family.volume_before)
      == before[..index].sum(done => done.volume)
    invariant families.values().sum(family => family.volume_after) == 0

    edit family = families.get_or_insert(labels[index], Family {})
    family.before.push(index)
    family.volume_before += pond.volume
  }

  for index, pond in after {
    invariant families.values().sum(family => family.volume_before)
      == before.sum(done => done.volume)
    invariant families.values().sum(family => family.volume_after)
      == after[..index].sum(done => done.volume)

    edit family = families.get_or_insert(labels[before.size + index], Family {})
    family.after.push(index)
    family.volume_after += pond.volume
  }

  families.values()
}

// Gives a label to each earlier pond and then to each later one. A family's ponds share theirs.
fn label_families(before_count: Int, after_count: Int, overlaps: [(Int, Int)]) -> List<Int> {
  var labels: List<Int> = List.filled_by(before_count + after_count, index => index)
  for (earlier, later) in overlaps {
    (kept, dropped) = (labels[earlier], labels[before_count + later])
    if kept == dropped { continue }
    for edit label in labels {
      if label == dropped { label = kept }
    }
  }

  labels
}
