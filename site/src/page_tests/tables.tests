// The tables of ponds and of outlets. On rough polders, they're compared with the study that's
// proved.
import test_tabs { BrowserTab, css, wait }

import ../rules/plan { Plan }
import ../rules/sketches { furrows, rough_plan, strip, studied }
import ../rules/ties { tied_with }
import ./helpers/controls { add_culvert }
import ./helpers/opening { open_pasted, open_plan, open_two_hollows }
import ./helpers/shown { figures, text_of }
import ./helpers/wording { in_cubic_meters, in_meters, in_square_meters }

with test_tabs

test "the tables have each pond and outlet" {
  tab = open_two_hollows()
  expect figures(tab, ".ponds")
    == "1 | C4 | −0.80 m | 500 m² | 220 m³ | 2 | F2 | −0.50 m | 300 m² | 150 m³"
  expect text_of(tab, ".ponds header p") == "370 m³ on 800 m²"
  expect figures(tab, ".outlets") == "A3 | −2.00 m | 4,000 m²"
  expect text_of(tab, ".outlets header p") == "4,000 m² drained, of 4,000 m²"
}

const page_size_choice = ".ponds select:not(#puddle-depth)"

test "the table of ponds has each one under its name, and the total is all the water" {
  plan = rough_plan(each(0..12))
  (tab, study, grid) = (open_plan(plan), studied(plan), plan.baseline.grid)
  rows = study.listing.map(place => {
    pond = study.after.ponds[place]
    sizes = "{in_square_meters(pond.cells.size)} | {in_cubic_meters(pond.volume)}"
    mark = if tied_with(study.after.flood, pond.gap).is_empty() { "" } else { " tied" }
    "{study.names[place]} | {grid.name_of(pond.gap)}{mark} | {in_meters(pond.level)} | {sizes}"
  })

  expect text_of(tab, ".ponds th") == "Pond | Gap | Spills at | Area | Volume"
  expect figures(tab, ".ponds") == rows.join(" | ")
  depths = plan.baseline.cells().map(cell => study.after.flood.depth(cell))
  expect text_of(tab, ".ponds header p")
    == "{in_cubic_meters(depths.sum())} on {in_square_meters(depths.count(depth => depth > 0))}"
}

fn hectares_in(tab: BrowserTab, part: Str) -> Text {
  tab.texts(css("{part} td")).filter(text => text.ends_with(" ha")).join(" | ")
}

// A cell is 1.5625 ha.
test "the areas in a table all have the decimals that any of them needs" {
  baseline = strip([0, 50, 10, 10, 10, 10, 60, 20, 70, 30, 30, 80, 40, 30, 20, 10, 90, 0], [0, 17])
  tab = open_plan(Plan("Ditch", baseline, 125.0))
  expect hectares_in(tab, ".ponds") == "6.2500 ha | 6.2500 ha | 3.1250 ha | 1.5625 ha"
  expect hectares_in(tab, ".outlets") == "25.000 ha | 3.125 ha"
  expect text_of(tab, ".outlets header p") == "28.125 ha drained, of 28.125 ha"
  add_culvert(tab, "P1", "R1")
  add_culvert(tab, "A1", "H1")
  add_culvert(tab, "A1", "J1")

  // These drain M1 to P1, G1 to I1, and J1 to L1.
  expect hectares_in(tab, ".culverts") == "6.2500 ha | 4.6875 ha | 4.6875 ha"
  expect hectares_in(tab, ".outlet-changes")
    == "25.000 ha | 18.750 ha | −6.250 ha | 3.125 ha | 9.375 ha | +6.250 ha"
}

test "a table has pages only when its rows don't fit on one" {
  count = each(25, 26)
  tab = open_plan(furrows(count))
  expect tab.count(css(".ponds .gap-pin")) == 25 and tab.is_visible("Next page") == (count == 26)
  if count == 26 {
    tab.click("Next page")
    expect figures(tab, ".ponds") == "26 | B1 | 0.01 m | 400 m² | 4 m³"
  }
}

test "no pond is out of reach once pages of ten have fewer than 26 to show" {
  tab = open_plan(furrows(26))
  tab.type(css(page_size_choice), "10")
  tab.click("Pond 1")
  tab.type("Ground (m)", "0")
  tab.click("Set")
  expect tab.count(css(".ponds .gap-pin")) == 10 and tab.is_visible("Next page")
}

test "paging reaches every row once, with any size of page and however few rows are left" {
  set_time_limit(120s)
  (page_size, left) = (each("10", "25", "50"), each(1, 11, 25, 26))

  // The baseline has only the first few of the 30 ponds.
  var plan = furrows(30)
  for cell in 2 * left + 1..plan.ground.size { plan.baseline.ground[cell] = 100 }
  tab = open_plan(plan)
  tab.type(css(page_size_choice), page_size)
  tab.click("Restore the ground")
  var names = tab.texts(css(".ponds .gap-pin"))
  while tab.is_visible("Next page") and tab.is_enabled("Next page") {
    tab.click("Next page")
    names.extend(tab.texts(css(".ponds .gap-pin")))
  }

  expect names == List.filled_by(left, place => "{place + 1}")
}

test "the table of outlets has each one's height, area and color" {
  plan = rough_plan(each(0..12))
  (tab, catchments, grid) = (open_plan(plan), studied(plan).after.catchments, plan.baseline.grid)
  rows = catchments.map(catchment => {
    height = in_meters(plan.ground[catchment.outlet])
    "{grid.name_of(catchment.outlet)} | {height} | {in_square_meters(catchment.area)}"
  })

  expect text_of(tab, ".outlets th") == "Outlet | Height | Drains"
  expect figures(tab, ".outlets") == rows.join(" | ")
  whole = in_square_meters(grid.size())
  expect text_of(tab, ".outlets header p") == "{whole} drained, of {whole}"
  for place, catchment in catchments {
    name = grid.name_of(catchment.outlet)
    expect tab.count(css("[aria-label='Outlet {name}'] .outlet-{place % 6}")) == 1
  }
}

test "the bar of shares is divided as the land is" {
  plan = rough_plan(9)
  tab = open_plan(plan)
  whole = tab.bounding_box(css(".shares")).width
  for place, catchment in studied(plan).after.catchments {
    share = tab.bounding_box(css(".shares .outlet-{place}")).width / whole
    expect (share * F64(plan.ground.size)).round() == F64(catchment.area)
  }
}

test "the ponds can be sorted either way, and a row still leads to its own gap" {
  tab = open_pasted("0 0.30 0.10 0.50 0.45 0.45 0.45 0.90 0.20")
  names_and_gaps = ".ponds td:nth-child(-n + 2)"
  expect text_of(tab, names_and_gaps) == "1 | H1 | 2 | B1 | 3 | D1"
  tab.click("Spills at")
  expect text_of(tab, names_and_gaps) == "2 | B1 | 3 | D1 | 1 | H1"
  tab.click("Spills at")
  expect text_of(tab, names_and_gaps) == "1 | H1 | 3 | D1 | 2 | B1"
  tab.click("Pond 3")
  wait(1s)
  expect tab.is_visible("Step 4 of 9") and text_of(tab, ".inspector h2") == "Pond 3 spills at D1"
}
