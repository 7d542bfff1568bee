// Matches the ponds from before some earthworks with those from after them. A pond can shrink,
// split, merge, vanish or appear, so they're compared in families: ponds that are linked by having
// covered the same ground.
import ./ponds { Pond }

// Its ponds are given by their places in the two lists of ponds.
pub data Family {
  places_before: List<Int> = [],
  places_after: List<Int> = [],
  volume_before: Int = 0,
  volume_after: Int = 0,
}

pub spec fn volume_at(ponds: [Pond], places: [Int]) -> Int {
  places.sum(place => if 0 <= place < ponds.size { ponds[place].volume } else { 0 })
}

// A family has members, which are real ponds, and its volumes are theirs.
pub spec fn Family.is_drawn_from(self, before: [Pond], after: [Pond]) -> Bool {
  @places_before.size + @places_after.size > 0
    and (every place in @places_before { 0 <= place < before.size })
    and (every place in @places_after { 0 <= place < after.size })
    and @volume_before == volume_at(before, @places_before)
    and @volume_after == volume_at(after, @places_after)
}

// Each of `overlaps` has the places of an earlier and a later pond that share a cell.
pub fn find(before: [Pond], after: [Pond], overlaps: [(Int, Int)]) -> List<Family> {
  // The comparison neither loses water nor invents it.
  claim result.sum(family => family.volume_before) == before.sum(pond => pond.volume)
  claim result.sum(family => family.volume_after) == after.sum(pond => pond.volume)
  claim every family in result { family.is_drawn_from(before, after) }

  // Each pond is in just one family.
  claim every place in 0..before.size {
    result.sum(family => family.places_before.count_of(place)) == 1
  }

  claim every place in 0..after.size {
    result.sum(family => family.places_after.count_of(place)) == 1
  }

  labels = label_families(before.size, after.size, overlaps)
  var families = Map<Int, Family>()
  for index, pond in before {
    invariant families.values().sum(family => family.volume_before)
      == before[..index].sum(done => done.volume)
    invariant families.values().sum(family => family.volume_after) == 0
    invariant every _, family in families {
      family.is_drawn_from(before, after) and family.places_after.is_empty()
    }

    invariant every place in 0..before.size {
      families.values().sum(family => family.places_before.count_of(place))
        == if place < index { 1 } else { 0 }
    }

    edit family = families.get_or_insert(labels[index], Family {})
    family.places_before.push(index)
    family.volume_before += pond.volume
  }

  for index, pond in after {
    invariant families.values().sum(family => family.volume_before)
      == before.sum(done => done.volume)
    invariant families.values().sum(family => family.volume_after)
      == after[..index].sum(done => done.volume)
    invariant every _, family in families { family.is_drawn_from(before, after) }
    invariant every place in 0..before.size {
      families.values().sum(family => family.places_before.count_of(place)) == 1
    }

    invariant every place in 0..after.size {
      families.values().sum(family => family.places_after.count_of(place))
        == if place < index { 1 } else { 0 }
    }

    edit family = families.get_or_insert(labels[before.size + index], Family {})
    family.places_after.push(index)
    family.volume_after += pond.volume
  }

  families.values()
}

// Gives a label to each earlier pond and then to each later one. A family's ponds share theirs.
fn label_families(before_count: Int, after_count: Int, overlaps: [(Int, Int)]) -> List<Int> {
  var labels: List<Int> = List.filled_by(before_count + after_count, index => index)
  for (earlier, later) in overlaps {
    (kept, dropped) = (labels[earlier], labels[before_count + later])
    if kept == dropped { continue }
    for edit label in labels {
      if label == dropped { label = kept }
    }
  }

  labels
}
