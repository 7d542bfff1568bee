// A plan's two floods, side by side.
import ./catchments { area_of }
import ./families { Family }
import ./flood { differ_only_in_ground, have_same_outlets, levels_rise_no_more_than_ground }
import ./grid { Cell, column_name }
import ./outcome { Outcome }
import ./plan { Plan }
import ./ponds { all_water, water_on }

pub type Fate = new | drained | split | merged | reshaped | smaller | larger

// What became of a family of ponds. `before` and `after` are volumes.
pub data PondChange { name: Text, fate: Fate, before: Int, after: Int, family: Family }

// How many cells an outlet drained, and how many it drains now.
pub data AreaChange { outlet: Cell, before: Int, after: Int }

// `names` has a name for each pond of `after`, and `listing` has their places in the order of those
// names. `changes` leaves out the ponds that are as they were.
pub type Study {
  pub readonly before: Outcome,
  pub readonly after: Outcome,
  pub readonly names: List<Text>,
  pub readonly listing: List<Int>,
  pub readonly changes: List<PondChange>,
}
  claim have_same_outlets(@before.flood, @after.flood)
  // Every pond has a place among the names, and is listed once.
  claim @names.size == @after.ponds.size
  claim every place in @listing { 0 <= place < @after.ponds.size }
  claim every place in 0..@after.ponds.size { @listing.count_of(place) == 1 }
  // The changes account for all the water that's come or gone.
  claim @changes.sum(change => change.after - change.before)
    == all_water(@after.flood) - all_water(@before.flood)
  claim every change in @changes { change.has_fitting_fate() }
  // A row's figures are those of the ponds that decide whether it's hidden.
  claim every change in @changes { change.has_own_volumes(@before, @after) }

spec fn PondChange.has_own_volumes(self, before: Outcome, after: Outcome) -> Bool {
  @has_volumes_of(@family) and @family.is_drawn_from(before.ponds, after.ponds)
}

// The word beside a row never contradicts its figures.
spec fn PondChange.has_fitting_fate(self) -> Bool {
  match @fate {
    :new => @before == 0
    :drained => @after == 0
    :smaller => @after < @before
    :larger => @after > @before
    :split | :merged | :reshaped => true
  }
}

// The survey's ponds are numbered from the largest, and keep their numbers through any earthworks.
// The pieces of pond 2 are 2a and 2b, merged ponds take the lowest number, and new ones go on from
// the survey's last.
pub fn Study.of(plan: Plan) -> Study? {
  // The two floods are those of the survey and of the earthworks, with the same outlets.
  claim (result is not none) == plan.survey.is_outlet.has(true)
  claim if result is some(made) {
    made.before.flood.terrain == plan.survey
      and made.after.flood.terrain.ground == plan.ground
      and made.after.flood.terrain.culverts == plan.culverts
      and made.after.flood.terrain.grid == plan.survey.grid
      and made.after.flood.terrain.is_outlet == plan.survey.is_outlet
  }

  before = try Outcome.of(plan.survey)
  after = try Outcome.of(plan.terrain())
  related = families.find(before.ponds, after.ponds, overlaps(before, after))
  numbers = number_families(related, before.ponds.size)
  Study {
    before,
    after,
    names: name_ponds(related, numbers, after.ponds.size),
    listing: list_ponds(related),
    changes: pond_changes(related, numbers, before, after),
  }
}

// For each family, gives the numbers of its earlier ponds, or else a number that's new.
fn number_families(related: [Family], earlier_count: Int) -> List<List<Int>> {
  var numbers = List<List<Int>>(), last_number = earlier_count
  for family in related {
    if family.before.is_empty() {
      last_number += 1
      numbers.push([last_number])
    } else {
      numbers.push(family.before.map(index => index + 1))
    }
  }

  numbers
}

fn name_ponds(related: [Family], numbers: [List<Int>], pond_count: Int) -> List<Text> {
  claim result.size == pond_count

  var names = List.filled(pond_count, Text())
  for at, family in related {
    for piece, index in family.after {
      letter = if family.after.size > 1 { column_name(piece).lower_ascii() } else { "" }
      names[index] = "{numbers[at][0]}{letter}"
    }
  }

  names
}

fn list_ponds(related: [Family]) -> List<Int> {
  claim every place in result {
    any family in related { family.after.has(place) }
  }

  claim every place: Int {
    result.count_of(place) == related.sum(family => family.after.count_of(place))
  }

  related.flat_map(family => family.after)
}

fn pond_changes(
  related: [Family],
  numbers: [List<Int>],
  before: Outcome,
  after: Outcome,
) -> List<PondChange> {
  proved require every family in related { family.is_drawn_from(before.ponds, after.ponds) }

  // A row has the two volumes of one family, and no family whose volume has changed is left out.
  claim every change in result {
    any family in related { change.has_volumes_of(family) }
  }

  claim every family in related {
    family.volume_before == family.volume_after
      or (any change in result { change.has_volumes_of(family) })
  }

  claim result.sum(change => change.after - change.before)
    == related.sum(family => family.volume_after) - related.sum(family => family.volume_before)
  claim every change in result { change.has_fitting_fate() }
  claim every change in result { change.has_own_volumes(before, after) }

  var changes = List<PondChange>()
  for at, family in related {
    invariant changes.sum(change => change.after - change.before)
      == related[..at].sum(done => done.volume_after)
        - related[..at].sum(done => done.volume_before)

    if not has_changed(family, before, after) { continue }
    changes.push(PondChange {
      name: name_row(numbers[at]),
      fate: fate_of(family),
      before: family.volume_before,
      after: family.volume_after,
      family,
    })
  }

  changes
}

const most_named = 3

// A family's numbers come lowest first.
fn name_row(numbers: [Int]) -> Text {
  named = numbers[..min(numbers.size, most_named)].map(number => "{number}").join(" + ")
  if numbers.size > most_named { "{named} + {numbers.size - most_named} more" } else { named }
}

spec fn PondChange.has_volumes_of(self, family: Family) -> Bool {
  @before == family.volume_before and @after == family.volume_after
}

// Lowering cells never raises a level, and lets none fall by more than the deepest cut.
pub proof fn lowering_never_raises_a_level(study: Study, deepest_cut: Int) {
  require differ_only_in_ground(study.before.flood, study.after.flood)
  require every cell, height in study.after.flood.terrain.ground {
    0 <= study.before.flood.terrain.ground[cell] - height <= deepest_cut
  }

  claim every cell, drain in study.after.flood.drains {
    0 <= study.before.flood.drains[cell].level - drain.level <= deepest_cut
  }

  levels_rise_no_more_than_ground(study.before.flood, study.after.flood, 0)
  levels_rise_no_more_than_ground(study.after.flood, study.before.flood, deepest_cut)
}

// Adding culverts never raises a level, even if cells are lowered too.
pub proof fn adding_culverts_never_raises_a_level(study: Study) {
  spec before = study.before.flood
  spec after = study.after.flood

  require after.terrain.culverts.include(before.terrain.culverts)
  require every cell, height in after.terrain.ground { height <= before.terrain.ground[cell] }

  claim every cell, drain in after.drains { drain.level <= before.drains[cell].level }

  levels_rise_no_more_than_ground(before, after, 0)
}

pub fn Study.area_changes(self) -> List<AreaChange> {
  // A row has one outlet's own area in each flood, and the two differ.
  claim every change in result {
    @after.flood.terrain.is_outlet.get(change.outlet) == true
      and change.before == area_of(@before.flood, change.outlet)
      and change.after == area_of(@after.flood, change.outlet)
      and change.before != change.after
  }

  // Each outlet whose area has changed has just one row.
  claim every cell, is_outlet in @after.flood.terrain.is_outlet {
    if is_outlet and area_of(@before.flood, cell) != area_of(@after.flood, cell) {
      any change in result { change.outlet == cell }
    }
  }

  claim every i in 1..result.size { result[i - 1].outlet < result[i].outlet }

  // Whatever land one outlet loses, others gain.
  claim result.sum(change => change.after - change.before) == 0

  proof catchments_line_up(self)
  var changes = List<AreaChange>()
  for index, now in @after.catchments {
    invariant changes.sum(change => change.after - change.before)
      == @after.catchments[..index].sum(done => done.area)
        - @before.catchments[..index].sum(done => done.area)
    invariant every change in changes {
      every later in index..@after.catchments.size {
        change.outlet < @after.catchments[later].outlet
      }
    }

    invariant every done in 0..index {
      @before.catchments[done].area == @after.catchments[done].area
        or (any change in changes { change.outlet == @after.catchments[done].outlet })
    }

    before = @before.catchments[index].area
    if before != now.area {
      changes.push(AreaChange { outlet: now.outlet, before, after: now.area })
    }
  }

  changes
}

// The two floods have the same outlets, so their catchments are in the same order.
proof fn catchments_line_up(study: Study) {
  spec before = study.before.catchments
  spec after = study.after.catchments
  spec is_outlet = study.after.flood.terrain.is_outlet
  claim before.size == after.size
  claim every index, now in after {
    before[index].outlet == now.outlet and is_outlet.get(now.outlet) == true
  }

  claim every j in 0..after.size {
    every i in 0..j { after[i].outlet < after[j].outlet }
  }

  claim every cell in 0..is_outlet.size {
    not is_outlet[cell] or (any now in after { now.outlet == cell })
  }

  outlets = after.map(catchment => catchment.outlet)
  prove before.map(catchment => catchment.outlet) == outlets
  prove every cell in 0..is_outlet.size { not is_outlet[cell] or outlets.has(cell) }
}

pub fn Study.dried_cells(self) -> List<Cell> {
  claim every cell: Cell {
    result.has(cell) == (water_on(@before.flood, cell) > 0 and water_on(@after.flood, cell) == 0)
  }

  @after.flood.order.filter(cell => @before.flood.depth(cell) > 0 and @after.flood.depth(cell) == 0)
}

fn overlaps(before: Outcome, after: Outcome) -> List<(Int, Int)> {
  before.flood.order.filter_map(cell => some((try before.pond_at[cell], try after.pond_at[cell])))
}

fn has_changed(family: Family, before: Outcome, after: Outcome) -> Bool {
  ([earlier], [later]) = (family.before, family.after) else return true
  family.volume_before != family.volume_after
    or before.ponds[earlier].level != after.ponds[later].level
    or before.ponds[earlier].cells.sorted() != after.ponds[later].cells.sorted()
}

fn fate_of(family: Family) -> Fate {
  match (family.before.size, family.after.size) {
    (0, _) => :new
    (_, 0) => :drained
    (1, 1) if family.volume_after < family.volume_before => :smaller
    (1, 1) if family.volume_after > family.volume_before => :larger
    (1, pieces) if pieces > 1 => :split
    (pieces, 1) if pieces > 1 => :merged
    else => :reshaped
  }
}
