// A plan's two floods, side by side.
import ./families
import ./flood { have_same_outlets }
import ./grid { Cell }
import ./outcome { Outcome }
import ./plan { Plan }
import ./pond_changes { PondChange, net_gain }
import ./pond_names { list_ponds, name_ponds, number_families }
import ./ponds { all_water, water_on }

// `names` has a name for each pond of `after`, and `listing` has their places in the order of those
// names. `changes` leaves out the ponds that are as they were.
pub type Study {
  pub readonly before: Outcome,
  pub readonly after: Outcome,
  pub readonly names: List<Text>,
  pub readonly listing: List<Int>,
  pub readonly changes: List<PondChange>,
}
  claim have_same_outlets(@before.flood, @after.flood)
  // Every pond has a place among the names, and is listed once.
  claim @names.size == @after.ponds.size
  claim every place in @listing { 0 <= place < @after.ponds.size }
  claim every place in 0..@after.ponds.size { @listing.count_of(place) == 1 }
  // The changes account for all the water that's come or gone.
  claim net_gain(@changes) == all_water(@after.flood) - all_water(@before.flood)
  claim every change in @changes { change.has_fitting_fate() }
  // A row's figures are those of the ponds that decide whether it's hidden.
  claim every change in @changes { change.family.is_drawn_from(@before.ponds, @after.ponds) }

pub fn Study.of(plan: Plan) -> Study? {
  // The two floods are those of the baseline and of the earthworks, with the same outlets.
  claim (result is not none) == plan.baseline.is_outlet.has(true)
  claim if result is some(made) {
    made.before.flood.terrain == plan.baseline
      and made.after.flood.terrain.ground == plan.ground
      and made.after.flood.terrain.culverts == plan.culverts
      and made.after.flood.terrain.grid == plan.baseline.grid
      and made.after.flood.terrain.is_outlet == plan.baseline.is_outlet
  }

  before = try Outcome.of(plan.baseline)
  after = try Outcome.of(plan.terrain())
  related = families.find(before.ponds, after.ponds, overlaps(before, after))
  numbers = number_families(related, before.ponds.size)
  Study {
    before,
    after,
    names: name_ponds(related, numbers, after.ponds.size),
    listing: list_ponds(related),
    changes: pond_changes.find(related, numbers, before, after),
  }
}

fn overlaps(before: Outcome, after: Outcome) -> List<(Int, Int)> {
  before.flood.order.filter_map(cell => some((try before.pond_at[cell], try after.pond_at[cell])))
}

pub fn Study.dried_cells(self) -> List<Cell> {
  claim every cell: Cell {
    result.has(cell) == (water_on(@before.flood, cell) > 0 and water_on(@after.flood, cell) == 0)
  }

  @after.flood.order.filter(cell => @before.flood.depth(cell) > 0 and @after.flood.depth(cell) == 0)
}
