import ./sketches { strip }

fn numbered(number: Int) -> Plan { Plan("{number}", strip([0], []), 10.0) }

test "the plan that was used longest ago makes room" {
  var shelf = Shelf {}
  for number in 1..=20 { shelf.add(numbered(number)) }
  for number in [1, 1, 21] { shelf.bring_to_front(numbered(number)) }
  shelf.remove(numbered(19))
  expect shelf.plans.map(plan => plan.name).join(" ")
    == "21 1 20 18 17 16 15 14 13 12 11 10 9 8 7 6 5 4 3"
}
