import ./plan { Plan }
import ./sketches { noisy_plan, strip, studied, with_culverts }
import ./terrain { Terrain }

fn shown_names(terrain: Terrain, limit: PuddleDepth) -> Text {
  study = studied(Plan("Strip", terrain, 10.0))
  shown_listing(study, limit).map(place => study.names[place]).join(" ")
}

test "a pond that's exactly as deep as the choice is a puddle" {
  terrain = strip([0, 30, 28, 50, 45, 70, 64], [0])
  expect PuddleDepth.all.map(limit => shown_names(terrain, limit)) == ["1 2 3", "1 2", "1", "", ""]
}

test "area and volume don't make a pond of a puddle" {
  expect shown_names(strip([0, 20, 16, 16, 16, 16, 50, 38], [0]), :five) == "2"
}

test "one deep cell is enough, even at the far end of a culvert" {
  expect shown_names(strip([0, 50, 49, 20, 48], [0]), :twenty) == "1"
  expect shown_names(with_culverts(strip([0, 50, 47, 100, 10], [0]), [(2, 4)]), :twenty) == "1"
}

test "the ponds that are shown are those whose lowest ground is further down than the choice" (
  seed: u32,
  limit: PuddleDepth,
) {
  plan = noisy_plan(seed)
  study = studied(plan)
  deep = study.listing.filter(place => {
    pond = study.after.ponds[place]
    lowest = pond.cells.map(cell => plan.ground[cell]).min() else never
    pond.level - lowest > limit.centimeters
  })

  expect shown_listing(study, limit) == deep and shown_ponds(study.after, limit) == deep.sorted()
  expect shown_listing(study, :off) == study.listing
}
