// Edits a polder at random, on the page and in a plain model.
import random
import test_tabs { BrowserTab, css }

import ../rules/grid { Cell }
import ../rules/plan { Plan }
import ../rules/sketches { culverts_of, rough_plan }
import ../views/paths { strokes }
import ./helpers/controls { add_culvert, press_enter_on }
import ./helpers/opening { open_plan }
import ./helpers/saves { saved_plan }
import ./helpers/shown { drawn }
import ./helpers/wording { in_meters }

with test_tabs

type Move = lower | raise | outlet | lay | unlay | diagonals | keep | restore | undo | redo | reload

data Model { plan: Plan, undone: List<Plan> = [], done: List<Plan> = [] }

fn Model.allows(self, move: Move) -> Bool {
  match move {
    :keep | :restore => (@plan.ground != @plan.baseline.ground
        or @plan.culverts != @plan.baseline.culverts)
      and @plan.baseline.is_outlet.has(true)
    :unlay => not @plan.culverts.list.is_empty()
    :undo => not @done.is_empty()
    :redo => not @undone.is_empty()
    else => true
  }
}

fn Model.pairs(self) -> List<(Cell, Cell)> {
  @plan.culverts.list.map(culvert => (culvert.first, culvert.second))
}

// A cell that a new culvert could join this one to.
fn Model.far_from(self, cell: Cell) -> Cell {
  grid = @plan.baseline.grid
  far = @plan.baseline.cells().first_where(other => {
    (grid.column_of(other) - grid.column_of(cell)).abs() > 1
      and not @pairs().has((min(cell, other), max(cell, other)))
  })

  far else never
}

fn Model.make(edit self, move: Move, cell: Cell) {
  earlier = copy @plan
  match move {
    :lower => @plan.ground[cell] -= 10
    :raise => @plan.ground[cell] += 10
    :outlet => @plan.baseline.is_outlet[cell] = not earlier.baseline.is_outlet[cell]
    :diagonals => @plan.baseline.grid.joins_corners = not earlier.baseline.grid.joins_corners
    :lay =>
      @plan.culverts = culverts_of(earlier.baseline.grid, @pairs() + [(cell, @far_from(cell))])
    :unlay => @plan.culverts = culverts_of(earlier.baseline.grid, @pairs()[1..])
    :keep => (@plan.baseline.ground, @plan.baseline.culverts) = (earlier.ground, earlier.culverts)
    :restore =>
      (@plan.ground, @plan.culverts) = (earlier.baseline.ground, earlier.baseline.culverts)
    :undo => @plan = @done.pop() else never
    :redo => @plan = @undone.pop() else never
    :reload => @done.clear()
  }

  if move is not :undo | :redo { @undone.clear() }
  if move == :undo { @undone.push(earlier) } else if move != :reload { @done.push(earlier) }
}

fn make_on_page(tab: BrowserTab, move: Move, earlier: Model, cell: Cell) {
  grid = earlier.plan.baseline.grid
  match move {
    :lower => tab.click("Lower")
    :raise => tab.click("Raise")
    :outlet => tab.click("Outlet")
    :lay => add_culvert(tab, grid.name_of(cell), grid.name_of(earlier.far_from(cell)))
    :unlay => {
      (one, other) = (grid.name_of(earlier.pairs()[0].0), grid.name_of(earlier.pairs()[0].1))
      tab.click(
        css("[aria-label='Remove {one} to {other}'], [aria-label='Remove {other} to {one}']")
      )
    }
    :diagonals => tab.click("Diagonal flow")
    :keep => tab.click("Keep as the baseline")
    :restore => tab.click("Restore the ground")
    :undo => tab.click("Undo")
    :redo => tab.click("Redo")
    :reload => tab.reload()
  }

  if move is :lower | :raise | :outlet { press_enter_on(tab, grid.name_of(cell)) }
}

fn check_plan(tab: BrowserTab, model: Model) {
  plan = model.plan
  expect saved_plan(tab) == plan
  expect tab.texts(css(".heights text")).map(text => "{text} m")
    == plan.ground.map(height => in_meters(height))
  expect tab.count(css(".map .outlet-pin")) == plan.baseline.is_outlet.count(is_outlet => is_outlet)
  expect strokes(drawn(tab, ".pipes")).size == model.pairs().size
  expect tab.is_checked("Diagonal flow") == plan.baseline.grid.joins_corners
  expect tab.is_enabled("Undo") == model.allows(:undo)
    and tab.is_enabled("Redo") == model.allows(:redo)
  expect tab.is_visible("What changed") == model.allows(:keep)
}

test "every edit is shown, saved and undone as in the model, and a new terrain replays" {
  set_time_limit(480s)
  seed = each(0..4)
  var dice = random.new(seed), model = Model { plan: rough_plan(seed) }
  tab = open_plan(model.plan)
  for _ in 0..40 {
    // Undo and Redo come up more often, so that several follow one another.
    choices = (Move.all[..] + [Move.undo, :undo, :redo]).filter(move => model.allows(move))
    (move, cell) = (choices[dice.below(choices.size)], dice.below(model.plan.ground.size))
    earlier = model.plan.terrain()
    make_on_page(tab, move, model, cell)
    model.make(move, cell)
    check_plan(tab, model)
    if not model.plan.baseline.is_outlet.has(true) { continue }
    replays = move == :reload or model.plan.terrain() != earlier
    expect tab.is_visible("Pause") == replays and (tab.value("Step") == "0") == replays
    if replays { tab.click("To the end") }
  }
}
