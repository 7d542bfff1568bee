// The rows of "What changed" that are about ponds.
import ./families { Family }
import ./outcome { Outcome }
import ./pond_names { name_row }

pub type Fate = new | drained | split | merged | reshaped | smaller | larger

// What became of a family of ponds. `before` and `after` are volumes.
pub data PondChange { name: Text, fate: Fate, before: Int, after: Int, family: Family }

// The word beside a row never contradicts its figures.
pub spec fn PondChange.has_fitting_fate(self) -> Bool {
  match @fate {
    :new => @before == 0
    :drained => @after == 0
    :smaller => @after < @before
    :larger => @after > @before
    :split | :merged | :reshaped => true
  }
}

pub spec fn PondChange.has_own_volumes(self, before: Outcome, after: Outcome) -> Bool {
  @has_volumes_of(@family) and @family.is_drawn_from(before.ponds, after.ponds)
}

spec fn PondChange.has_volumes_of(self, family: Family) -> Bool {
  @before == family.volume_before and @after == family.volume_after
}

pub fn find(
  related: [Family],
  numbers: [List<Int>],
  before: Outcome,
  after: Outcome,
) -> List<PondChange> {
  proved require every family in related { family.is_drawn_from(before.ponds, after.ponds) }

  // A row has the two volumes of one family, and no family whose volume has changed is left out.
  claim every change in result {
    any family in related { change.has_volumes_of(family) }
  }

  claim every family in related {
    family.volume_before == family.volume_after
      or (any change in result { change.has_volumes_of(family) })
  }

  claim result.sum(change => change.after - change.before)
    == related.sum(family => family.volume_after) - related.sum(family => family.volume_before)
  claim every change in result { change.has_fitting_fate() }
  claim every change in result { change.has_own_volumes(before, after) }

  var changes = List<PondChange>()
  for at, family in related {
    invariant changes.sum(change => change.after - change.before)
      == related[..at].sum(done => done.volume_after)
        - related[..at].sum(done => done.volume_before)

    if not has_changed(family, before, after) { continue }
    changes.push(PondChange {
      name: name_row(numbers[at]),
      fate: fate_of(family),
      before: family.volume_before,
      after: family.volume_after,
      family,
    })
  }

  changes
}

fn has_changed(family: Family, before: Outcome, after: Outcome) -> Bool {
  ([earlier], [later]) = (family.before, family.after) else return true
  family.volume_before != family.volume_after
    or before.ponds[earlier].level != after.ponds[later].level
    or before.ponds[earlier].cells.sorted() != after.ponds[later].cells.sorted()
}

fn fate_of(family: Family) -> Fate {
  match (family.before.size, family.after.size) {
    (0, _) => :new
    (_, 0) => :drained
    (1, 1) if family.volume_after < family.volume_before => :smaller
    (1, 1) if family.volume_after > family.volume_before => :larger
    (1, pieces) if pieces > 1 => :split
    (pieces, 1) if pieces > 1 => :merged
    else => :reshaped
  }
}
