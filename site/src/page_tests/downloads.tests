// The CSV menu.
import test_tabs { css }

import ../rules/plan { Plan }
import ../rules/pasted_heights
import ../rules/sketches { noisy_plan, rough_plan, studied, terrain_of }
import ../rules/ties { tied_with }
import ../words/sheets { Sheet }
import ./helpers/controls { download, toggle_dutch_separators }
import ./helpers/opening { open_pasted, open_plan, open_two_hollows }
import ./helpers/shown { text_of }

with test_tabs

test "each download has the results with the earthworks" {
  tab = open_two_hollows()
  tab.click("Pond 1")
  tab.click("Lower 25 cm")
  for (label, line, expected) in [
    ("Ponds", 1, "1,C4,-1.05,500.00,95.0000,"),
    ("Filled levels", 3, "0.50,-1.40,-1.05,-1.05,-0.70,0.20,-0.50,0.50"),
    ("Water depths", 3, "0.00,0.00,0.00,0.05,0.00,0.00,0.10,0.00"),
    ("Each cell's outlet", 3, "A3,A3,A3,A3,A3,A3,A3,A3"),
    ("Ground, with earthworks", 3, "0.50,-1.40,-1.05,-1.10,-0.70,0.20,-0.60,0.50"),
  ] {
    expect download(tab, label).lines()[line] == expected
  }
}

test "each download has every cell or pond, and a grid of heights can be pasted back" {
  plan = rough_plan(each(7, 8))
  (tab, study, grid) = (open_plan(plan), studied(plan), plan.baseline.grid)
  (flood, cells) = (study.after.flood, plan.baseline.cells())
  for (label, expected) in [
    ("Filled levels", cells.map(cell => Int(flood.drains[cell].level))),
    ("Water depths", cells.map(cell => flood.depth(cell))),
    ("Ground, with earthworks", cells.map(cell => Int(plan.ground[cell]))),
  ] {
    sheet = pasted_heights.read(download(tab, label), :meters).terrain
    expect sheet.grid.columns == grid.columns
      and sheet.ground.map(height => Int(height)) == expected
  }

  outlets = flood.drains.map(drain => grid.name_of(drain.outlet))
  expect download(tab, "Each cell's outlet")
    == outlets.chunks(grid.columns).map(row => row.join(",") + "\n").join("")

  var lines: List<Text> = ["pond,gap,spill_level_m,area_m2,volume_m3,tied_with"]
  for place in study.listing {
    pond = study.after.ponds[place]
    level = (F64(pond.level) / 100.0).to_fixed(2)
    sizes = "{pond.cells.size * 400}.00,{pond.volume * 4}.0000"
    tied = tied_with(flood, pond.gap).map(cell => grid.name_of(cell)).join(" ")
    lines.push("{study.names[place]},{grid.name_of(pond.gap)},{level},{sizes},{tied}")
  }

  expect download(tab, "Ponds") == lines.join("\n") + "\n"
  expect tab.downloads().map(file => file.name)
    == ["levels", "depths", "ground", "outlets", "ponds"].map(sheet => "Rough {sheet}.csv")
}

test "Dutch separators are off at first, apply to every download, and outlast a reload" {
  set_time_limit(120s)
  tab = open_plan(rough_plan(7))
  english = Sheet.all.map(sheet => download(tab, sheet.label))
  for is_on in [true, false] {
    toggle_dutch_separators(tab)
    tab.reload()
    expect Sheet.all.map(sheet => download(tab, sheet.label))
      == english.map(text => if is_on { text.replace(",", ";").replace(".", ",") } else { text })
    tab.click("CSV")
    expect tab.is_checked("Dutch separators") == is_on and tab.is_visible(css(".menu-switch"))
    tab.press("escape")
  }
}

test "a lone column that's downloaded with Dutch separators pastes back as one column" {
  tab = open_plan(Plan("Ditch", terrain_of(1, [-120, 50, 5], [0]), 20.0))
  toggle_dutch_separators(tab)
  text = download(tab, "Ground, with earthworks")
  expect text == "-1,20;\n0,50;\n0,05;\n"
  tab.paste("Polder map", text)
  expect text_of(tab, ".reading") == "1 × 3 cells, from −1.20 m to 0.50 m."
}

test "the download has every tied cell, with either separators" {
  expect download(open_pasted("0.5 ".repeat(8) + "0.1"), "Ponds")
    .ends_with("\n1,H1,0.50,100.00,40.0000,G1 F1 E1 D1 C1 B1 A1\n")
  tab = open_pasted("0 0.5 0.2 0.5 0.1")
  expect download(tab, "Ponds").lines() == [
    "pond,gap,spill_level_m,area_m2,volume_m3,tied_with",
    "1,D1,0.50,100.00,40.0000,B1",
    "2,B1,0.50,100.00,30.0000,",
  ]

  toggle_dutch_separators(tab)
  tab.reload()
  expect download(tab, "Ponds").lines()[1] == "1;D1;0,50;100,00;40,0000;B1"
  expect download(tab, "Ground, with earthworks") == "0,00;0,50;0,20;0,50;0,10\n"
}

test "no download but Ponds changes" {
  set_time_limit(120s)
  tab = open_plan(noisy_plan(1))
  whole = Sheet.all.map(sheet => download(tab, sheet.label))
  tab.type("Hide puddles", "20 cm")
  tab.reload()
  for place, sheet in Sheet.all {
    expect (download(tab, sheet.label) == whole[place]) == (sheet != :ponds)
  }
}
