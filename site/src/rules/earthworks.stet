// What earthworks can and can't do to the levels. These are only proved, and nothing runs them.
import ./flood { differ_only_in_ground, levels_rise_no_more_than_ground }
import ./study { Study }

// Lowering cells never raises a level, and lets none fall by more than the deepest cut.
pub proof fn lowering_never_raises_a_level(study: Study, deepest_cut: Int) {
  require differ_only_in_ground(study.before.flood, study.after.flood)
  require every cell, height in study.after.flood.terrain.ground {
    0 <= study.before.flood.terrain.ground[cell] - height <= deepest_cut
  }

  claim every cell, drain in study.after.flood.drains {
    0 <= study.before.flood.drains[cell].level - drain.level <= deepest_cut
  }

  levels_rise_no_more_than_ground(study.before.flood, study.after.flood, 0)
  levels_rise_no_more_than_ground(study.after.flood, study.before.flood, deepest_cut)
}

// Adding culverts never raises a level, even if cells are lowered too.
pub proof fn adding_culverts_never_raises_a_level(study: Study) {
  spec before = study.before.flood
  spec after = study.after.flood

  require after.terrain.culverts.include(before.terrain.culverts)
  require every cell, height in after.terrain.ground { height <= before.terrain.ground[cell] }

  claim every cell, drain in after.drains { drain.level <= before.drains[cell].level }

  levels_rise_no_more_than_ground(before, after, 0)
}
