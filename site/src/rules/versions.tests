import ./sketches { strip }

fn named(name: Str) -> Plan { Plan(name, strip([0], []), 10.0) }

test "only another polder is a step away, and not an earlier or later state of this one" {
  var versions = Versions(named("first"))
  expect versions.polders_one_step_away() == []
  expect versions.revise(named("first, dug")) and versions.polders_one_step_away() == []
  expect versions.open(named("second")) and versions.open(named("third"))
  expect versions.polders_one_step_away() == [named("second")]
  expect versions.undo()
  expect versions.polders_one_step_away() == [named("first, dug"), named("third")]
  expect versions.undo() and versions.polders_one_step_away() == [named("second")]
}

test "a step to the plan that's open leaves nothing to undo" {
  var versions = Versions(named("first"))
  expect not versions.revise(named("first")) and not versions.open(named("first"))
  expect not versions.can_undo() and not versions.undo() and not versions.redo()
}
