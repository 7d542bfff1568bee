// Gaps that don't hold their pond's level alone.
import test_tabs { BrowserTab, css }

import ../rules/plan { Plan }
import ../rules/sketches { flooded, piped_plan, rough_plan, strip, studied, terrain_of }
import ../rules/terrain { Height }
import ../rules/ties { tied_with }
import ../views/paths { squared_cells }
import ./helpers/controls { download, move_cursor_to }
import ./helpers/opening { open_example, open_pasted, open_plan }
import ./helpers/saves { saved_plan }
import ./helpers/shown { drawn, text_of }

with test_tabs

test "Kreekrugpolder's pond 3 isn't said to hang on AI18 alone" {
  tab = open_example("Kreekrugpolder")
  tab.click("Pond 3")
  expect text_of(tab, ".inspector h2") == "Pond 3 spills at AI18"
  expect text_of(tab, ".ties p")
    == "Lowering AI18 alone won't lower this pond. It's tied with AH18, which holds the same level."
}

// Presses a button that digs, takes that back, and returns the levels that it gave.
fn levels_after(tab: BrowserTab, button: Str) -> List<Int> {
  tab.click(button)
  dug = saved_plan(tab)
  tab.click("Undo")
  flooded(dug.terrain()).drains.map(drain => Int(drain.level))
}

test "digging where the page says lowers each pond, and it warns of just the digs that wouldn't" {
  set_time_limit(120s)
  seed = each(0..11)
  plan = if seed < 8 { rough_plan(seed) } else { piped_plan(seed) }
  (tab, study) = (open_plan(plan), studied(plan))
  tab.type("Lower or raise by", "by 1 cm")
  for place, pond in study.after.ponds {
    tab.click("Pond {study.names[place]}")
    is_warned = tab.has_text(css(".inspector"), "alone won't lower")
    alone = levels_after(tab, "Lower 1 cm")
    expect pond.cells.all(cell => alone[cell] == pond.level - if is_warned { 0 } else { 1 })
    if is_warned {
      together = levels_after(tab, "Lower them together by 1 cm")
      expect pond.cells.all(cell => together[cell] == pond.level - 1)
    }
  }
}

// The title of the inspector, and its pond's level and volume.
fn inspected(tab: BrowserTab) -> Text {
  tab.texts(css(".inspector h2, .facts dd"))[..3].join(" | ")
}

const lower_all = "Lower them together by 10 cm"

test "a tied gap lets no water go alone, and does with its tie, in one change" {
  tab = open_pasted("0 0.5 0.5 0.1")
  tab.click("Pond 1")
  tie = "Lowering C1 alone won't lower this pond. It's tied with B1, which holds the same level."
  expect inspected(tab) == "Pond 1 spills at C1 | 0.50 m | 40 m³" and tab.is_visible(tie)
  tab.click("Lower 10 cm")
  tab.click("Pond 1")
  expect inspected(tab) == "Pond 1 spills at B1 | 0.50 m | 50 m³" and tab.count(css(".ties")) == 0
  tab.click("Undo")
  tab.click("To the end")
  tab.click("Pond 1")
  tab.click(lower_all)
  expect tab.is_visible("Step 0 of 4") and tab.is_visible("Pause")
  expect inspected(tab) == "Pond 1 spills at C1 | 0.40 m | 30 m³" and tab.is_visible(tie)
  expect text_of(tab, ".comparison header p, .verdict strong")
    == "2 cells, 20 m³ dug | 10 m³ less water"
  tab.click("Undo")
  expect text_of(tab, ".heights text") == "0.00 | 0.50 | 0.50 | 0.10"
}

test "a tie reaches past another pond, and is offered from a wet cell too" {
  tab = open_pasted("0 0.5 0.2 0.5 0.1")
  tab.click("Pond 1")
  said = ["A1", "B1", "C1", "D1", "E1"].map(name => {
    move_cursor_to(tab, name)
    text_of(tab, ".ties p")
  })

  tie = "Lowering D1 alone won't lower this pond. It's tied with B1, which holds the same level."
  expect said == ["", "", "", tie, tie] and tab.is_visible("E1 lies under pond 1")
  tab.click(lower_all)
  expect text_of(tab, ".heights text") == "0.00 | 0.40 | 0.20 | 0.40 | 0.10"
  tab.click("Pond 1")
  expect inspected(tab) == "Pond 1 spills at D1 | 0.40 m | 30 m³"
  tab.click("Pond 2")
  expect inspected(tab) == "Pond 2 spills at B1 | 0.40 m | 20 m³"
}

test "five tied cells are named and the rest counted, and all are lowered" {
  (count, named) = each(
    (2, "B1 and A1"),
    (5, "E1, D1, C1, B1 and A1"),
    (6, "F1, E1, D1, C1, B1 and 1 more"),
    (7, "G1, F1, E1, D1, C1 and 2 more"),
  )

  tab = open_pasted("0.5 ".repeat(count + 1) + "0.1")
  tab.click("Pond 1")
  expect text_of(tab, ".ties p").ends_with("It's tied with {named}, which hold the same level.")
  tab.click(lower_all)
  expect text_of(tab, ".comparison header p, .verdict span")
    == "{count + 1} cells, {count + 1}0 m³ dug | 40 m³ → 30 m³"
}

test "a gap that's the outlet isn't tied" {
  tab = open_pasted("0.5 0.1")
  tab.click("Pond 1")
  expect inspected(tab) == "Pond 1 spills at A1 | 0.50 m | 40 m³" and tab.count(css(".ties")) == 0
}

test "the Lower tool digs a tied gap alone" {
  tab = open_pasted("0 0.5 0.5 0.1")
  tab.click("Pond 1")
  tab.click("Lower")
  tab.press_in("Polder map", "enter")
  expect text_of(tab, ".heights text") == "0.00 | 0.50 | 0.40 | 0.10"
}

test "lowering Kreekrugpolder's pond 3 goes as far as its next gap" {
  tab = open_example("Kreekrugpolder")
  tab.click("Pond 3")
  tab.click(lower_all)
  tab.click("Pond 3")
  expect inspected(tab) == "Pond 3 spills at AG18 | −0.13 m | 13,024 m³"
  expect text_of(tab, ".verdict span") == "62,640 m³ → 61,968 m³"
}

fn tied_rows(tab: BrowserTab) -> List<Text> {
  tab.texts(css(".ponds td")).filter(text => text.contains("tied"))
}

test "of the examples' gaps, the table and the download mark just two" {
  for title in ["Two hollows", "Reigerpolder"] { expect tied_rows(open_example(title)) == [] }
  tab = open_example("Kreekrugpolder")
  expect tied_rows(tab) == ["AI18 tied", "AA22 tied"]
  expect download(tab, "Ponds").lines().map(line => Text(line.cut_last(',').1 else "?"))
    == ["tied_with", "", "", "AH18", "", "", "Z23"]
}

test "the map marks all the tied cells while their gap or its pond is selected, and only then" {
  set_time_limit(120s)
  plan = each(rough_plan(0), Plan("Dike", strip([50, 50, 50, 50, 50, 50, 50, 10], [0]), 20.0))
  (tab, outcome, grid) = (open_plan(plan), studied(plan).after, plan.baseline.grid)
  expect outcome.ponds.any(pond => not tied_with(outcome.flood, pond.gap).is_empty())
  for cell in plan.baseline.cells() {
    move_cursor_to(tab, grid.name_of(cell))
    expected = outcome.ponds
      .filter(pond => pond.gap == cell or pond.cells.has(cell))
      .flat_map(pond => tied_with(outcome.flood, pond.gap))
    expect tab.is_visible("Tied with it") == not expected.is_empty()
    expect squared_cells(grid, drawn(tab, ".tied")) == expected.sorted()
  }
}

// One ditch winds over the whole grid, between walls. Every second cell of it is a sill.
fn winding_ditch() -> Plan {
  ground = List.filled_by(4096, cell => {
    (column, row) = (cell % 64, cell / 64)
    is_wall = row % 2 == 1 and column != if row % 4 == 1 { 63 } else { 0 }
    Height(if is_wall { 200 } else if (column + row) % 2 == 0 { 50 } else { 10 })
  })

  Plan("Ditch", terrain_of(64, ground, [0], joins_corners: false), 10.0)
}

test "a thousand tied cells on the largest grid are all listed and lowered" {
  set_time_limit(120s)
  tab = open_plan(winding_ditch())
  rows = download(tab, "Ponds").lines()
  expect rows.size == 1041 and rows[1040].words().list().size == 1039
  move_cursor_to(tab, "A64")
  expect text_of(tab, ".ties p").contains("It's tied with C63, E63, G63, I63, K63 and 1,034 more")
  tab.click(lower_all)
  expect text_of(tab, ".comparison header p, .verdict span")
    == "1,040 cells, 10,400 m³ dug | 41,600 m³ → 31,200 m³"
}
