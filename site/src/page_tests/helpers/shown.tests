// Reads back what the page shows.
import test_tabs { BrowserTab, css }

import ../../rules/grid { Cell, Grid }

pub fn text_of(tab: BrowserTab, selector: Str) -> Text { tab.texts(css(selector)).join(" | ") }

// All the cells of the table in a part of the page.
pub fn figures(tab: BrowserTab, part: Str) -> Text {
  tab.texts(css("{part} td")).filter(text => not text.is_empty()).join(" | ")
}

pub fn drawn(tab: BrowserTab, selector: Str) -> Text {
  tab.attribute(css(selector), "d") else panic("it isn't a path")
}

// The cells on which the browser has put some pins.
pub fn pinned_cells(tab: BrowserTab, grid: Grid, pins: Str) -> List<Cell> {
  sheet = tab.bounding_box("Polder map")
  tab.bounding_boxes(pins).filter_map(box => {
    column = (box.x + box.width / 2.0 - sheet.x) * F64(grid.columns) / sheet.width
    row = (box.y + box.height / 2.0 - sheet.y) * F64(grid.rows) / sheet.height
    grid.cell_at(try column.floor().to_int(), try row.floor().to_int())
  })
}

// The ponds' names that a part of the page has pins for.
pub fn pins(tab: BrowserTab, part: Str) -> Text { tab.texts(css("{part} .gap-pin")).join(" ") }

pub fn ponds_in_table(tab: BrowserTab) -> Text { pins(tab, ".ponds") }
