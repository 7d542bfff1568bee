// Hiding puddles.
import test_tabs { BrowserTab, css, open_tab, wait }

import ../rules/grid { Cell, Grid }
import ../rules/plan { Plan }
import ../rules/puddles { PuddleDepth }
import ../rules/sketches { furrows, noisy_plan, strip, studied, terrain_of }
import ../rules/terrain { Height }
import ../views/paths { sides_round, squared_cells, traced_sides }
import ./helpers/controls { add_culvert, click_cell, download, press_enter_on }
import ./helpers/opening { choose_example, open_pasted, open_plan }
import ./helpers/shown { drawn, figures, pins, ponds_in_table, text_of }

with test_tabs

fn hidden_note(tab: BrowserTab) -> Text { text_of(tab, ".puddles p") }

fn wet_cells(tab: BrowserTab, grid: Grid) -> List<Cell> {
  [0, 1, 2, 3, 4].flat_map(band => squared_cells(grid, drawn(tab, ".map .water-{band}"))).sorted()
}

// Names the cells of a strip that the map has water on, and checks that its shore goes round them.
fn water(tab: BrowserTab) -> Text {
  grid = Grid { columns: tab.count(css(".ruler.across span")), rows: 1 }
  cells = wet_cells(tab, grid)
  expect traced_sides(drawn(tab, ".shore")) == sides_round(grid, cells)
  cells.map(cell => grid.name_of(cell)).join(" ")
}

test "each choice hides the ponds that are no deeper, and Off brings them all back" {
  tab = open_pasted("0 0.30 0.28 0.50 0.45 0.70 0.64")
  expect text_of(tab, ".puddles option") == "Off | 2 cm | 5 cm | 10 cm | 20 cm"
  expect tab.value("Hide puddles") == "off" and ponds_in_table(tab) == "1 2 3"
  for (choice, names, cells, note) in [
    ("2 cm", "1 2", "E1 G1", "1 puddle hidden"),
    ("5 cm", "1", "G1", "2 puddles hidden"),
    ("10 cm", "", "", "3 puddles hidden"),
    ("Off", "1 2 3", "C1 E1 G1", ""),
  ] {
    tab.type("Hide puddles", choice)
    expect ponds_in_table(tab) == names and hidden_note(tab) == note
    expect water(tab) == cells and pins(tab, ".map") == names and pins(tab, ".timeline") == names
    expect text_of(tab, ".ponds header p")
      == "13 m³ on 300 m²{if note.is_empty() { "" } else { ", puddles included" }}"
    expect tab.is_visible("No pond is deeper than 10 cm.") == names.is_empty()
  }
}

test "a pond keeps its name and figures when a larger one is hidden" {
  tab = open_pasted("0 0.20 0.16 0.16 0.16 0.16 0.50 0.38")
  tab.type("Hide puddles", "5 cm")
  expect figures(tab, ".ponds") == "2 | G1 | 0.50 m | 100 m² | 12 m³"
  expect download(tab, "Ponds").lines()[1..] == ["2,G1,0.50,100.00,12.0000,"]
}

test "the choice outlasts a reload, and applies to every polder" {
  set_time_limit(120s)
  tab = open_tab("/")
  choose_example(tab, "Kreekrugpolder")
  expect ponds_in_table(tab) == "1 2 3 4 5 6" and tab.is_visible("AA22")
  tab.type("Hide puddles", "2 cm")
  expect ponds_in_table(tab) == "1 2 3 4 5" and not tab.is_visible("AA22")
  tab.type("Hide puddles", "20 cm")
  expect ponds_in_table(tab) == "1 2 3 4"
  tab.reload()
  expect ponds_in_table(tab) == "1 2 3 4" and hidden_note(tab) == "2 puddles hidden"
  expect tab.value("Hide puddles") == "twenty"
  choose_example(tab, "Reigerpolder")
  expect ponds_in_table(tab) == "1 2 3 4" and not tab.is_visible("Y4")
  tab.type("Hide puddles", "Off")
  expect ponds_in_table(tab) == "1 2 3 4 5" and tab.is_visible("Y4")
}

test "two tabs share the choice, and each keeps its step with nothing to undo" {
  (one, other) = (open_tab("/"), open_tab("/"))
  one.type("Step", "100")
  other.type("Step", "200")
  one.type("Hide puddles", "20 cm")
  expect ponds_in_table(other) == "1 2 3 4"
  other.type("Hide puddles", "2 cm")
  expect ponds_in_table(one) == "1 2 3 4 5" and one.value("Hide puddles") == "two"
  expect one.value("Step") == "100" and other.value("Step") == "200"
  expect [one, other].all(tab => tab.is_visible("Play") and tab.is_disabled("Undo"))
}

test "hiding all the ponds on a table's last page shows those that are left" {
  tab = open_plan(furrows(26))
  tab.click("Next page")
  expect ponds_in_table(tab) == "26"
  tab.type("Hide puddles", "20 cm")
  expect ponds_in_table(tab) == List.filled_by(16, place => "{place + 1}").join(" ")
}

test "a click on a puddle only selects, and changing the choice keeps the step" {
  tab = open_pasted("0 0.20 0.16 0.16 0.16 0.16 0.50 0.38")
  note = "This pond is hidden, as a puddle no deeper than 5 cm."
  tab.type("Hide puddles", "5 cm")
  for _ in ["once", "again"] {
    click_cell(tab, "D1")
    wait(1s)
    expect tab.is_visible("D1 lies under pond 1") and tab.is_visible("Step 8 of 8")
  }

  expect tab.is_visible(note)
  click_cell(tab, "H1")
  wait(1s)
  expect tab.is_visible("Step 7 of 8") and water(tab) == "H1" and not tab.is_visible(note)
  expect pins(tab, ".route") == "2"
  tab.type("Hide puddles", "Off")
  wait(1s)
  expect tab.is_visible("Step 7 of 8") and water(tab) == "C1 D1 E1 F1 H1"
  expect pins(tab, ".route") == "1 2" and ponds_in_table(tab) == "1 2"
}

test "a pond is drawn whole, even where it's shallow" {
  tab = open_pasted("0 0.50 0.49 0.20 0.48")
  tab.type("Hide puddles", "20 cm")
  expect figures(tab, ".ponds") == "1 | B1 | 0.50 m | 300 m² | 33 m³"
  expect water(tab) == "C1 D1 E1" and hidden_note(tab) == ""
  press_enter_on(tab, "C1")
  wait(1s)
  expect tab.is_visible("Step 2 of 5")
}

test "a pond is drawn whole, even at the shallow end of a culvert" {
  tab = open_pasted("0 0.50 0.47 1.00 0.10")
  tab.type("Hide puddles", "20 cm")
  add_culvert(tab, "C1", "E1")
  tab.click("Keep as the baseline")
  tab.click("To the end")
  expect figures(tab, ".ponds") == "1 | B1 | 0.50 m | 200 m² | 43 m³"
  expect water(tab) == "C1 E1" and hidden_note(tab) == ""
}

test "a selected puddle has no outline or ties, and nor does its gap lead a click back to it" {
  tab = open_pasted("0 0.20 0.20 0.17 0.50")
  press_enter_on(tab, "C1")
  expect tab.count(css(".chosen-shore")) == 1 and drawn(tab, ".tied") != ""
  tab.type("Hide puddles", "5 cm")
  for name in ["C1", "D1"] {
    press_enter_on(tab, name)
    wait(1s)
    expect tab.count(css(".chosen-shore")) == 0 and drawn(tab, ".tied") == ""
    expect tab.is_visible("Step 5 of 5")
  }
}

test "an outlet's pin doesn't make way for the gap of a puddle" {
  tab = open_pasted("0.20 0.17")
  expect tab.count(css(".shares-cell")) == 2
  tab.type("Hide puddles", "5 cm")
  expect tab.count(css(".shares-cell")) == 0
}

// Two rows of terraces have 24 puddles of 4 m³, and then a pond of 3 m³ on one cell.
test "puddles don't use up the pins that have numbers" {
  var row: List<Height> = [0]
  for terrace in 1..=24 { row.extend([Height(terrace * 10), Height(terrace * 10 - 2)]) }
  ground = row + [300, 297] + row + [300, 300]
  tab = open_plan(Plan("Terraces", terrain_of(51, ground, [0]), 10.0))
  expect text_of(tab, ".map .is-minor") == "25" and not pins(tab, ".timeline").contains("25")
  tab.type("Hide puddles", "2 cm")
  expect text_of(tab, ".map .gap-pin:not(.is-minor)") == "25" and pins(tab, ".timeline") == "25"
}

test "at every step, the map has the water and the gaps of just the ponds that are deep enough" {
  set_time_limit(120s)
  (seed, depth) = each((13, PuddleDepth.two), (6, PuddleDepth.five), (8, PuddleDepth.ten))
  plan = noisy_plan(seed)
  (tab, study, grid) = (open_plan(plan), studied(plan), plan.baseline.grid)
  (flood, ponds) = (study.after.flood, study.after.ponds)
  deep = study.listing.filter(
    place => ponds[place].cells.any(
      cell => ponds[place].level - plan.ground[cell] > depth.centimeters
    )
  )

  expect 0 < deep.size < ponds.size
  tab.type("Hide puddles", depth.label)
  for step in 0..=grid.size() {
    tab.type("Step", "{step}")
    wet = deep
      .flat_map(place => ponds[place].cells)
      .filter(cell => flood.stage_at(cell, step) != :unseen)
    found = deep.filter(place => flood.step_of(ponds[place].gap) <= step)
    expect wet_cells(tab, grid) == wet.sorted()
    expect traced_sides(drawn(tab, ".shore")) == sides_round(grid, wet)
    expect tab.texts(css(".map .gap-pin")).sorted()
      == found.map(place => study.names[place]).sorted()
  }
}

test "Undo passes over a change of the choice" {
  tab = open_pasted("0 0.20 0.17 0.90 0.40")
  tab.type("Hide puddles", "5 cm")
  expect ponds_in_table(tab) == "1" and water(tab) == "E1"
  press_enter_on(tab, "D1")
  tab.click("Lower 10 cm")
  expect figures(tab, ".pond-changes") == "1 smaller | 50 m³ | 40 m³ | −10 m³"
  tab.click("To the end")
  tab.type("Hide puddles", "2 cm")
  expect ponds_in_table(tab) == "1 2" and water(tab) == "C1 E1"
  tab.click("Undo")
  expect tab.value("Ground (m)") == "0.90" and tab.value("Hide puddles") == "two"
}

test "a puddle's change has no row, and the verdict still has all the water" {
  plan = Plan("Strip", strip([0, 20, 17, 90, 40], [0]), 10.0)
  tab = open_plan(Plan { ..plan, ground: [0, 20, 16, 80, 40] })
  (pond, puddle) = ("1 smaller | 50 m³ | 40 m³ | −10 m³", "2 larger | 3 m³ | 4 m³ | +1 m³")
  for (choice, rows) in [("5 cm", pond), ("2 cm", "{pond} | {puddle}")] {
    tab.type("Hide puddles", choice)
    expect figures(tab, ".pond-changes") == rows
    expect text_of(tab, ".verdict > *") == "9 m³ less water | 53 m³ → 44 m³"
    expect tab.is_visible("Changes to puddles are hidden. The total includes them.")
      == (choice == "5 cm")
  }
}
