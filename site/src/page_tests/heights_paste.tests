// Pasting a grid of heights, or opening a file of them.
import test_tabs { css }

import ./helpers/controls { click_cell }
import ./helpers/opening { open_two_hollows }
import ./helpers/shown { drawn, figures, text_of }

with test_tabs

const field = "Heights, a line for each row"

test "a grid is pasted, and its outlet is marked with a click" {
  tab = open_two_hollows()
  tab.click("Paste heights")
  tab.type(field, "0;0,5;0,1\n1;1;1")
  tab.type("Cell width (m)", "2,5")
  expect text_of(tab, ".reading") == "3 × 2 cells, from 0.00 m to 1.00 m."
  tab.click("Use these heights")
  expect tab.is_visible("Where does the water leave?")
  click_cell(tab, "A1")
  expect figures(tab, ".ponds") == "1 | B1 | 0.50 m | 6.25 m² | 2.5 m³"
}

test "a mistake is explained, and closing the dialog loses nothing" {
  tab = open_two_hollows()
  tab.click("Paste heights")
  expect tab.is_disabled("Use these heights")
  tab.type(field, "1 2 3\n4 5")
  expect text_of(tab, ".reading") == "Row 2 has 2 heights, but row 1 has 3."
  tab.press("escape")
  expect text_of(tab, ".ponds header p") == "370 m³ on 800 m²"
  tab.click("Paste heights")
  expect tab.value(field) == "1 2 3\n4 5"
  tab.type(field, "1 2 3")
  tab.type("Cell width (m)", "0")
  expect tab.is_visible("Give a cell width from 0.1 to 10000 m.")
    and tab.is_disabled("Use these heights")
}

test "pasting on the page opens the dialog" {
  tab = open_two_hollows()
  tab.paste("Polder map", "10\t20\n30\t40")
  tab.type("Heights are in", "Centimeters")
  expect text_of(tab, ".reading") == "2 × 2 cells, from 0.10 m to 0.40 m."
}

test "a raster file brings its own cell width" {
  tab = open_two_hollows()
  tab.click("Paste heights")
  tab.add_file("sheet.csv", "text/csv", [0xff, 0xc0])
  tab.type("Or open a file", "sheet.csv")
  expect tab.is_visible("That file isn't plain text. Save it as CSV, and try again.")
  tab.add_file("ahn.asc", "text/plain", "ncols 3\nnrows 1\ncellsize 5\n0 2 1".bytes)
  tab.type("Or open a file", "ahn.asc")
  tab.click("Use these heights")
  tab.click("Use the lowest edge cell")
  expect text_of(tab, ".ponds header p") == "25 m³ on 25 m²"
}

test "a raster whose cells are too narrow doesn't get the width that's in the field" {
  tab = open_two_hollows()
  tab.paste("Polder map", "ncols 3\nnrows 1\ncellsize 0.05\n0 2 1")
  expect tab.is_disabled("Use these heights")
  expect text_of(tab, ".reading")
    == "The header's cellsize is 0.05, which isn't between 0.1 and 10000 m. Take that line out to give a width yourself."
}

test "the dialog draws what it has read, and is empty again once that's been used" {
  tab = open_two_hollows()
  tab.paste("Polder map", "0 1 1\n1 1 1")
  expect tab.attribute(css(".reading svg"), "viewBox") == "0 0 60 40"
  expect drawn(tab, ".reading .ground-1") == "M0 0h20v20h-20z"
  tab.type("Name", " Beemster ")
  tab.click("Use these heights")
  expect text_of(tab, ".map-title h2, .extent") == "Beemster | 3 × 2 cells of 25 m"
  tab.click("Paste heights")
  expect tab.value(field) == "" and tab.value("Name") == ""
  tab.click("Cancel")
  expect not tab.is_visible(field)
}

test "a paste into a field, or of nothing, doesn't open the dialog" {
  tab = open_two_hollows()
  tab.click("Outlet A3")
  tab.paste("Ground (m)", "1")
  tab.paste("Polder map", " ")
  expect not tab.is_visible(field)
  tab.paste("Polder map", "1")
  expect tab.is_visible(field)
}

test "the warning about a file goes when there are other heights" {
  tab = open_two_hollows()
  tab.add_file("sheet.csv", "text/csv", [0xff, 0xc0])
  tab.add_file("good.csv", "text/csv", "1,2".bytes)
  tab.click("Paste heights")
  expect tab.count(css(".paste [role=alert]")) == 0
  tab.type("Or open a file", "sheet.csv")
  expect tab.count(css(".paste [role=alert]")) == 1
  match each("typed", "opened", "pasted") {
    "typed" => tab.type(field, "1,2")
    "opened" => tab.type("Or open a file", "good.csv")
    else => {
      tab.click("Cancel")
      tab.paste("Polder map", "1,2")
    }
  }

  expect tab.value(field) == "1,2" and tab.count(css(".paste [role=alert]")) == 0
}

const too_much = "That's far more than 64 × 64 heights. Cut out the polder, or use larger cells."

test "a whole survey tile is refused without being put in the field" {
  tab = open_two_hollows()
  tab.click("Paste heights")
  tab.add_file("tile.asc", "text/plain", ("-1.234567 ".repeat(400) + "\n").repeat(400).bytes)
  tab.type("Or open a file", "tile.asc")
  expect tab.value(field).size == 0 and tab.is_visible(too_much)
}

test "however text comes in, the longest grid is read and a megabyte leaves the field alone" {
  set_time_limit(120s)
  tab = open_two_hollows()
  tab.paste("Polder map", "1")
  (way, rows) = (each("file", "page", "field"), each(64, 640))
  text = ("-1.2345670461654663086e+00 ".repeat(64) + "\n").repeat(rows)
  match way {
    "file" => {
      tab.add_file("tile.asc", "text/plain", text.bytes)
      tab.type("Or open a file", "tile.asc")
    }
    "page" => {
      tab.click("Cancel")
      tab.paste("Polder map", text)
    }
    else => {
      if rows == 64 { tab.type(field, "") }
      tab.paste(field, text)
    }
  }

  expect tab.is_visible(too_much) == (rows > 64)
  expect text_of(tab, ".reading")
    .starts_with(if rows > 64 { "1 × 1 cells" } else { "64 × 64 cells" })
}

test "a single cell is a whole polder" {
  tab = open_two_hollows()
  tab.paste("Polder map", "0")
  tab.click("Use these heights")
  click_cell(tab, "A1")
  expect figures(tab, ".outlets") == "A1 | 0.00 m | 625 m²"
  expect tab.is_visible("No water stands anywhere. Every cell drains freely.")
}

test "the largest grid works with as many ponds as it can hold" {
  set_time_limit(120s)
  tab = open_two_hollows()
  tab.paste("Polder map", ("0 1 ".repeat(32) + "\n" + "1 ".repeat(64) + "\n").repeat(32))
  tab.type("Cell width (m)", "1")
  tab.click("Use these heights")
  tab.click("Use the lowest edge cell")
  tab.click("To the end")
  expect text_of(tab, ".ponds header p") == "1,023 m³ on 1,023 m²"
  expect text_of(tab, ".outlets header p") == "4,096 m² drained, of 4,096 m²"
}

test "the dialog keeps its unit from one paste to the next" {
  tab = open_two_hollows()
  tab.paste("Polder map", "0 50 20")
  tab.type("Heights are in", "Centimeters")
  tab.click("Use these heights")
  tab.click("Paste heights")
  tab.type(field, "1,5\n2,5")
  expect text_of(tab, ".reading") == "2 × 2 cells, from 0.01 m to 0.05 m."
}
