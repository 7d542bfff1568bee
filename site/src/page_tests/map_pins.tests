// The outlets' and the gaps' pins on the map.
import test_tabs { css }

import ../rules/sketches { furrows, rough_plan, studied }
import ./helpers/opening { open_plan, open_two_hollows, paste_polder }
import ./helpers/shown { pinned_cells, text_of }

with test_tabs

test "each pin stands on its own cell" {
  tab = open_two_hollows()
  sheet = tab.bounding_box("Polder map")
  for (pin, column, row) in [
    (css(".map .outlet-pin"), 0.0, 2.0),
    (css(".map .gap-pin", text: "2"), 5.0, 1.0),
  ] {
    box = tab.bounding_box(pin)
    expect ((box.x + box.width / 2.0 - sheet.x) * 8.0 / sheet.width).floor() == column
    expect ((box.y + box.height / 2.0 - sheet.y) * 5.0 / sheet.height).floor() == row
  }
}

test "an outlet on the dike isn't hidden by the number of the pond that it holds back" {
  tab = open_two_hollows()
  paste_polder(tab, "5 5 5\n2 0 5\n5 5 5")
  tab.click("Use the lowest edge cell")
  tab.click("To the end")
  (outlet, gap) =
    (tab.bounding_box(css(".map .outlet-pin")), tab.bounding_box(css(".map .gap-pin")))
  expect (gap.x - outlet.x).abs() > 0.9 * outlet.width
}

test "no pin hides another where the cells have room" {
  tab = open_plan(rough_plan(each(0..4)))
  for _ in ["with heights", "without"] {
    boxes = tab.bounding_boxes(css(".map .outlet-pin, .map .gap-pin"))
    for at, one in boxes {
      for other in boxes[..at] {
        across = min(one.x + one.width, other.x + other.width) - max(one.x, other.x)
        down = min(one.y + one.height, other.y + other.height) - max(one.y, other.y)
        expect min(across, down) < one.height / 4.0
      }
    }

    tab.click("Heights")
  }
}

test "each gap has its pond's number, and each outlet has its color" {
  plan = rough_plan(each(7, 8))
  (tab, study, grid) = (open_plan(plan), studied(plan), plan.baseline.grid)
  for place, pond in study.after.ponds {
    expect pinned_cells(tab, grid, css(".map .gap-pin", text: study.names[place])) == [pond.gap]
  }

  outlets = plan.baseline.cells().filter(cell => plan.baseline.is_outlet[cell])
  expect pinned_cells(tab, grid, css(".map .outlet-pin")) == outlets
  for place, outlet in outlets {
    expect pinned_cells(tab, grid, css(".map .outlet-pin.outlet-{place % 6}")).has(outlet)
  }
}

test "only the largest ponds' numbers are drawn" {
  tab = open_plan(furrows(26))
  expect text_of(tab, ".map .gap-pin.is-minor") == "25 | 26"
  expect tab.texts(css(".timeline .gap-pin")) == List.filled_by(10, place => "{place + 1}")
}

test "a pond's number appears on its gap as that's taken" {
  plan = rough_plan(each(1, 7, 8))
  (tab, study, grid) = (open_plan(plan), studied(plan), plan.baseline.grid)
  for step in 0..=grid.size() {
    tab.type("Step", "{step}")
    taken = study.after.flood.order[..step]
    found = study.listing.filter(place => taken.has(study.after.ponds[place].gap))
    names = found.map(place => study.names[place])
    expect tab.texts(css(".map .gap-pin:not(.is-minor)")).sorted() == names.sorted()
    expect tab.texts(css(".ponds .gap-pin:not(.unreached)")) == names
  }
}
