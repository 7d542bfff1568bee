// What a person can do with the polder. Each function keeps the plan, the replay and the selection
// in step.
import widgets/toasts

import ../rules/culverts { Culverts }
import ../rules/grid { Cell }
import ../rules/plan { Plan }
import ../rules/ponds { Pond }
import ../rules/terrain { Height }
import ../rules/ties { tied_with }
import ./display
import ./polder
import ./replay
import ./results

pub table Tool | label: Str | hint: Literal {
  inspect      | "Inspect"  | "Click a pond to rewind to its gap"
  lower        | "Lower"    | "Click a cell to dig it out"
  raise        | "Raise"    | "Click a cell to build it up"
  outlet       | "Outlet"   | "Click a cell to add or remove an outlet"
  culvert      | "Culvert"  | "Click one end of a culvert, and then the other"
}

pub var selected: Cell? = none
pub var tool = Tool.inspect

// The end that's been chosen for a new culvert, until the other one is.
pub var first_end: Cell? = none

// How many centimeters one click lowers or raises a cell by.
pub var spadeful = 10

// The inspector and the map look the selected cell up, whichever polder is open.
tested claim if @selected is some(cell) { polder.grid.has(cell) }
tested claim if @first_end is some(cell) { polder.grid.has(cell) and @tool == :culvert }

// The cells that the selected pond's gap is tied with, unless it's a puddle.
pub live tied_cells: List<Cell> = if results.study is some(study)
    and @selected is some(cell)
    and display.pond_shown_at(study.after, cell) is some(place) {
  tied_with(study.after.flood, study.after.ponds[place].gap)
} else {
  []
}

pub fn pick_up(chosen: Tool) {
  if chosen != @tool { drop_first_end() }
  @tool = chosen
}

pub fn drop_first_end() { @first_end = none }
pub fn set_spadeful(centimeters: Int) { @spadeful = centimeters }

// A polder that has no outlet needs one before anything else.
task offer_outlet_tool {
  run while results.study is none

  pick_up(:outlet)
}

pub fn use_tool(cell: Cell) {
  was_selected = replace(edit @selected, cell)
  match @tool {
    :inspect => inspect(cell, was_selected)
    :lower => move_earth(cell, -@spadeful)
    :raise => move_earth(cell, @spadeful)
    :outlet => change(it => it.toggle_outlet(cell))
    :culvert => choose_end(cell)
  }
}

// After a refusal the first end stays, so that another second one can be chosen.
fn choose_end(cell: Cell) {
  first = @first_end else {
    @first_end = cell
    return
  }

  (one, other) = (polder.grid.name_of(first), polder.grid.name_of(cell))
  var culverts = copy polder.plan.culverts
  if culverts.has_between(first, cell) {
    toasts.show("There's already a culvert between {one} and {other}.")
  }

  culverts.add(polder.grid, first, cell) catch refusal {
    return toasts.show(refusal.message(one, other), kind: :warning)
  }

  drop_first_end()
  set_culverts(culverts)
}

pub fn set_culverts(culverts: Culverts) { change(it => it.culverts = culverts) }

pub fn move_earth(cell: Cell, centimeters: Int) {
  set_height(cell, Height.of(polder.plan.ground[cell] + centimeters) else return)
}

pub fn set_height(cell: Cell, height: Height) { change(it => it.set_height(cell, height)) }

// Lowers a gap and the cells that it's tied with, as one change.
pub fn lower_together(gap: Cell) {
  tied = tied_with((results.study else return).after.flood, gap)
  height = Height.of(polder.plan.ground[gap] - @spadeful) else return
  change(it => {
    for cell in [gap] + tied { it.set_height(cell, height) }
  })
}

pub fn add_outlets(add: fn(edit Plan)) {
  change(add)
  pick_up(:inspect)
}

pub fn open(chosen: Plan) {
  polder.open(chosen)
  @selected = none
  pick_up(if results.study is none { :outlet } else { :inspect })
  replay.restart()
}

pub fn change(make_change: fn(edit Plan)) { replay_after(() => polder.change(make_change)) }
pub fn undo() { replay_after(() => polder.undo()) }
pub fn redo() { replay_after(() => polder.redo()) }

// Replays the search if the terrain has changed. In a grid of another shape, the selected number
// would mean another cell or none at all.
fn replay_after(update: fn()) {
  before = copy polder.terrain
  opening = copy polder.opening
  update()
  if polder.opening != opening { drop_first_end() }
  if (polder.grid.columns, polder.grid.rows) != (before.grid.columns, before.grid.rows) {
    @selected = none
  }

  if polder.terrain != before { replay.restart() }
}

pub fn select(cell: Cell?) { @selected = cell }

// A pond leads back to its gap if it's on the map, as water or as the selected gap's outline. Any
// other hollow is still just ground, so a click there doesn't skip ahead. A puddle is never on it.
fn inspect(cell: Cell, was_selected: Cell?) {
  outcome = (results.study else return).after
  if display.pond_shown_at(outcome, cell) is none { return }
  flood = outcome.flood
  gap = flood.drains[cell].gap
  is_shown = flood.stage_at(cell, replay.step) != :unseen or was_selected == gap
  if flood.depth(cell) > 0 and is_shown { rewind_to_gap(gap) }
}

pub fn rewind_to_gap(gap: Cell) {
  study = results.study else return
  @selected = gap
  replay.wind_to(study.after.flood.step_of(gap))
}

pub fn watch_fill(pond: Pond) {
  study = results.study else return
  first = study.after.flood.step_of(pond.gap)
  replay.play_between(first, first + pond.cells.size)
}
