// Says what the search did at each step.
import ../rules/grid { Cell, Grid }
import ../rules/study { Study }
import ./units { meters }

const most_ties_named = 5

pub fn narrate(study: Study, step: Int) -> Text {
  flood = study.after.flood
  if step == 0 {
    outlets = study.after.catchments.size.with_noun("outlet", "outlets")
    return "The frontier starts with {outlets}. Each step takes its lowest cell, and adds that cell's neighbors."
  }

  ending = if step == flood.size() { " Every cell now has a way to an outlet." } else { "" }
  describe_taking(study, flood.order[step - 1]) + ending
}

fn describe_taking(study: Study, cell: Cell) -> Text {
  flood = study.after.flood
  drain = flood.drains[cell]
  name = "{if drain.next is none { "outlet " } else { "" }}{flood.terrain.grid.name_of(cell)}"
  var taking = "Took {name}, the lowest on the frontier at {meters(drain.level)}."
  if flood.through_culvert(cell) is some(far_end) {
    taking += " It drains through a culvert to {flood.terrain.grid.name_of(far_end)}."
  }

  pond = study.names[study.after.pond_of(cell) else return taking]
  if drain.gap == cell {
    return "{taking} Lower ground lies behind it, so this is the gap that sets pond {pond}."
  }

  "{taking} It was raised {flood.depth(cell)} cm, to the level of pond {pond}."
}

// A heading for a cell, which says what part it plays.
pub fn title_of(study: Study, cell: Cell) -> Text {
  drain = study.after.flood.drains[cell]
  name = study.after.flood.terrain.grid.name_of(cell)
  match study.after.pond_of(cell) {
    some(pond) if drain.gap == cell => "Pond {study.names[pond]} spills at {name}"
    some(pond) => "{name} lies under pond {study.names[pond]}"
    none if drain.next is none => "{name} is an outlet"
    none => "{name} stays dry"
  }
}

pub fn describe_ties(grid: Grid, gap: Cell, tied: [Cell]) -> Text {
  var parts = tied[..min(tied.size, most_ties_named)].map(cell => grid.name_of(cell))
  if tied.size > most_ties_named {
    parts.push("{(tied.size - most_ties_named).with_commas()} more")
  }

  others = "{in_a_row(parts)}, which {if parts.size == 1 { "holds" } else { "hold" }}"
  "Lowering {grid.name_of(gap)} alone won't lower this pond. It's tied with {others} the same level."
}

pub fn describe_far_ends(grid: Grid, cell: Cell, far_ends: [Cell]) -> Text {
  subject = if far_ends.size == 1 { "A culvert joins" } else { "Culverts join" }
  "{subject} {grid.name_of(cell)} to {in_a_row(far_ends.map(end => grid.name_of(end)))}."
}

fn in_a_row(parts: [Text]) -> Text {
  last = parts.last() else panic("there's nothing to name")
  if parts.size == 1 { last } else { "{parts[..parts.size - 1].join(", ")} and {last}" }
}
