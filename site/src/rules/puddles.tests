import ./plan { Plan }
import ./sketches { describe_row, noisy_plan, strip, studied, with_culverts }
import ./terrain { Height, Terrain }

fn shown_names(terrain: Terrain, limit: PuddleDepth) -> Text {
  study = studied(Plan("Strip", terrain, 10.0))
  shown_listing(study, limit).map(place => study.names[place]).join(" ")
}

test "a pond that's exactly as deep as the choice is a puddle" {
  terrain = strip([0, 30, 28, 50, 45, 70, 64], [0])
  expect PuddleDepth.all.map(limit => shown_names(terrain, limit)) == ["1 2 3", "1 2", "1", "", ""]
}

test "area and volume don't make a pond of a puddle" {
  expect shown_names(strip([0, 20, 16, 16, 16, 16, 50, 38], [0]), :five) == "2"
}

test "one deep cell is enough, even at the far end of a culvert" {
  expect shown_names(strip([0, 50, 49, 20, 48], [0]), :twenty) == "1"
  expect shown_names(with_culverts(strip([0, 50, 47, 100, 10], [0]), [(2, 4)]), :twenty) == "1"
}

test "the ponds that are shown are those whose lowest ground is further down than the choice" (
  seed: u32,
  limit: PuddleDepth,
) {
  plan = noisy_plan(seed)
  study = studied(plan)
  deep = study.listing.filter(place => {
    pond = study.after.ponds[place]
    lowest = pond.cells.map(cell => plan.ground[cell]).min() else never
    pond.level - lowest > limit.centimeters
  })

  expect shown_listing(study, limit) == deep and shown_ponds(study.after, limit) == deep.sorted()
  expect shown_listing(study, :off) == study.listing
}

fn rows_at_five(before: [Height], after: [Height]) -> List<Text> {
  study = studied(Plan { ..Plan("Strip", strip(before, [0]), 10.0), ground: after })
  expect study.changes.size == 1
  shown_changes(study, :five).map(describe_row)
}

test "a change among puddles alone has no row" {
  expect rows_at_five([0, 30, 25], [0, 30, 28]) == []
  expect rows_at_five([0, 30, 25], [0, 30, 30]) == []
  expect rows_at_five([0, 30, 30], [0, 30, 25]) == []
  expect rows_at_five([0, 30, 28, 32, 30], [0, 33, 28, 32, 30]) == []
  expect rows_at_five([0, 33, 28, 32, 30], [0, 30, 28, 32, 30]) == []
}

test "a row stays whole if it has a deeper pond, before or after" {
  expect rows_at_five([0, 30, 24], [0, 30, 25]) == ["1 smaller: 6 to 5"]
  expect rows_at_five([0, 30, 25], [0, 30, 24]) == ["1 larger: 5 to 6"]
  expect rows_at_five([0, 30, 24], [0, 30, 30]) == ["1 drained: 6 to 0"]
  expect rows_at_five([0, 30, 30], [0, 30, 24]) == ["1 new: 0 to 6"]
  expect rows_at_five([0, 30, 28, 32, 10], [0, 33, 28, 32, 10]) == ["1 + 2 merged: 24 to 29"]
  expect rows_at_five([0, 40, 28, 32, 30], [0, 30, 28, 32, 30]) == ["1 split: 30 to 4"]
}

test "with Off every change has its row" (seed: u32) {
  study = studied(noisy_plan(seed))
  expect shown_changes(study, :off) == study.changes
}
