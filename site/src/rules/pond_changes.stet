// The rows of "What changed" that are about ponds.
import ./families { Family }
import ./outcome { Outcome }
import ./pond_names { name_row }

pub type Fate = new | drained | split | merged | reshaped | smaller | larger

// What became of a family of ponds, which has the row's two volumes.
pub data PondChange { name: Text, fate: Fate, family: Family }

// The word beside a row never contradicts its figures.
pub spec fn PondChange.has_fitting_fate(self) -> Bool {
  match @fate {
    :new => @family.volume_before == 0
    :drained => @family.volume_after == 0
    :smaller => @family.volume_after < @family.volume_before
    :larger => @family.volume_after > @family.volume_before
    :split | :merged | :reshaped => true
  }
}

// The water that these rows have gained in all.
pub spec fn net_gain(changes: [PondChange]) -> Int {
  changes.sum(change => change.family.volume_after - change.family.volume_before)
}

// `numbers` has the numbers of each family in `related`.
pub fn find(
  related: [Family],
  numbers: [List<Int>],
  before: Outcome,
  after: Outcome,
) -> List<PondChange> {
  proved require every family in related { family.is_drawn_from(before.ponds, after.ponds) }

  // A row is that of one family, and no family whose volume has changed is left out.
  claim every change in result { related.has(change.family) }
  claim every family in related {
    family.volume_before == family.volume_after
      or (any change in result { change.family == family })
  }

  claim net_gain(result)
    == related.sum(family => family.volume_after) - related.sum(family => family.volume_before)
  claim every change in result { change.has_fitting_fate() }
  claim every change in result { change.family.is_drawn_from(before.ponds, after.ponds) }

  var changes = List<PondChange>()
  for at, family in related {
    invariant net_gain(changes)
      == related[..at].sum(done => done.volume_after)
        - related[..at].sum(done => done.volume_before)

    if not has_changed(family, before, after) { continue }
    changes.push(PondChange { name: name_row(numbers[at]), fate: fate_of(family), family })
  }

  changes
}

fn has_changed(family: Family, before: Outcome, after: Outcome) -> Bool {
  ([earlier], [later]) = (family.places_before, family.places_after) else return true
  family.volume_before != family.volume_after
    or before.ponds[earlier].level != after.ponds[later].level
    or before.ponds[earlier].cells.sorted() != after.ponds[later].cells.sorted()
}

fn fate_of(family: Family) -> Fate {
  match (family.places_before.size, family.places_after.size) {
    (0, _) => :new
    (_, 0) => :drained
    (1, 1) if family.volume_after < family.volume_before => :smaller
    (1, 1) if family.volume_after > family.volume_before => :larger
    (1, pieces) if pieces > 1 => :split
    (pieces, 1) if pieces > 1 => :merged
    else => :reshaped
  }
}
