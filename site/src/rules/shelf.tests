import ./sketches { strip }

fn numbered(number: Int) -> Plan { Plan("{number}", strip([0], []), 10.0) }

test "the plan that was used longest ago makes room" {
  var shelf = Shelf {}
  for number in 1..=20 { shelf.add(numbered(number)) }
  for number in [1, 1, 21] { shelf.bring_to_front(numbered(number)) }
  shelf.remove(numbered(19))
  expect shelf.plans.map(plan => plan.name).join(" ")
    == "21 1 20 18 17 16 15 14 13 12 11 10 9 8 7 6 5 4 3"
}

test "the open plan is never the next to go, and makes room for itself if it isn't there" {
  var shelf = Shelf {}
  for number in 1..=20 { shelf.add(numbered(number)) }
  expect shelf.next_to_go(none) == [numbered(1)] and shelf.next_to_go(numbered(20)) == [numbered(1)]
  expect shelf.next_to_go(numbered(1)) == [numbered(2)]
  expect shelf.next_to_go(numbered(21)) == [numbered(2), numbered(1)]
  shelf.remove(numbered(7))
  expect shelf.next_to_go(none) == [] and shelf.next_to_go(numbered(20)) == []
}

test "a shared plan keeps just one place, however often the other tab goes back and forth" {
  var shelf = Shelf { plans: [numbered(1)] }
  for _ in 0..3 {
    shelf.revise(numbered(1), numbered(2), true)
    expect shelf.plans == [numbered(2), numbered(1)]
    shelf.revise(numbered(2), numbered(1), false)
  }
}
