// The line that says what each step did.
import test_tabs

import ../rules/grid { Cell }
import ../rules/sketches { is_piped, piped_plan, rough_plan, studied }
import ../rules/study { Study }
import ./helpers/opening { open_plan, open_two_hollows }
import ./helpers/shown { text_of }
import ./helpers/wording { in_meters }

with test_tabs

test "each kind of step is put into words" {
  tab = open_two_hollows()
  for (step, sentence) in [
    (
      "0",
      "The frontier starts with 1 outlet. Each step takes its lowest cell, and adds that cell's neighbors.",
    ),
    ("1", "Took outlet A3, the lowest on the frontier at −2.00 m."),
    ("3", "Took B4, the lowest on the frontier at −1.40 m."),
    (
      "5",
      "Took C4, the lowest on the frontier at −0.80 m. Lower ground lies behind it, so this is the gap that sets pond 1.",
    ),
    (
      "14",
      "Took G3, the lowest on the frontier at −0.50 m. It was raised 90 cm, to the level of pond 2.",
    ),
  ] {
    tab.type("Step", step)
    expect text_of(tab, ".narration") == sentence
  }
}

fn words_for(study: Study, cell: Cell) -> Text {
  terrain = study.after.flood.terrain
  level = study.after.flood.drains[cell].level
  var words: Text = if terrain.is_outlet[cell] { "Took outlet " } else { "Took " }
  words += "{terrain.grid.name_of(cell)}, the lowest on the frontier at {in_meters(level)}."
  if study.after.flood.drains[cell].next is some(next) and is_piped(terrain, cell, next) {
    words += " It drains through a culvert to {terrain.grid.name_of(next)}."
  }

  for place, pond in study.after.ponds {
    name = study.names[place]
    if pond.gap == cell {
      words += " Lower ground lies behind it, so this is the gap that sets pond {name}."
    } else if pond.cells.has(cell) {
      words += " It was raised {level - terrain.ground[cell]} cm, to the level of pond {name}."
    }
  }

  words
}

test "each step forward is counted, put into words and marked on the timeline" {
  set_time_limit(120s)
  plan = each(rough_plan(1), rough_plan(7), rough_plan(8), piped_plan(1))
  (tab, study, size) = (open_plan(plan), studied(plan), plan.ground.size)
  tab.click("To the start")
  outlets = plan.baseline.is_outlet.count(is_outlet => is_outlet)
  expect text_of(tab, ".narration").starts_with("The frontier starts with {outlets} outlets.")
  for turn, cell in study.after.flood.order {
    tab.click("Step forward")
    step = turn + 1
    ending = if step == size { " Every cell now has a way to an outlet." } else { "" }
    expect text_of(tab, ".step-count") == "Step {step} of {size}" and tab.value("Step") == "{step}"
    expect text_of(tab, ".narration") == words_for(study, cell) + ending
  }
}
