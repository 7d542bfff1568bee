// A click acts on the cell that's highlighted.
import test_tabs { BrowserTab, open_tab }

import ./views/visits { text_of }

with test_tabs

fn click_here(tab: BrowserTab) {
  tab.pointer_down()
  tab.pointer_up()
}

test "on a scaled screen, a click just inside a cell's top or left edge lowers that cell" {
  set_time_limit(120s)
  (tab, ratio, is_from_above) = (open_tab("/"), each(1.0, 1.25, 1.5, 2.0), each(true, false))
  tab.resize(1440, 900, pixel_ratio: ratio)
  tab.click("To the end")
  tab.click("Lower")
  sheet = tab.bounding_box("Polder map")
  side = sheet.width / 30.0
  var across = if is_from_above {
    15.5 * side
  } else {
    (sheet.x + 15.0 * side).floor() - 2.0 - sheet.x
  }

  var down = if is_from_above { (sheet.y + 8.0 * side).floor() - 2.0 - sheet.y } else { 8.5 * side }
  tab.point_at("Polder map", across, down)
  neighbor = text_of(tab, ".readout")
  expect neighbor.starts_with(if is_from_above { "P8: ground −1.54 m" } else { "O9: " })
  while text_of(tab, ".readout") == neighbor {
    if is_from_above { down += 1.0 / ratio } else { across += 1.0 / ratio }
    tab.point_at("Polder map", across, down)
  }

  expect text_of(tab, ".readout").starts_with("P9: ground −1.55 m")
  click_here(tab)
  expect text_of(tab, ".readout").starts_with("P9: ground −1.65 m")
  expect text_of(tab, ".comparison header p") == "1 cell, 250 m³ dug"
}
