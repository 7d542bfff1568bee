// A polder that's open in several tabs.
import test_tabs { BrowserTab, css, open_tab, role }

import ./views/visits { choose_by_keys, paste_heights, text_of }

with test_tabs

const dug = "Your polder 5 × 1 cells, 2 changed, 1 outlet"
const restored = "Your polder 5 × 1 cells, 0 changed, 1 outlet"

fn lower(tab: BrowserTab, cells: [Str]) {
  tab.click("Lower")
  for cell in cells { choose_by_keys(tab, cell) }
}

fn dig_strip(cells: [Str]) -> BrowserTab {
  tab = paste_heights("0 0.50 0.20 0.90 0.40", ["A1"])
  lower(tab, cells)
  tab
}

fn offered(tab: BrowserTab) -> List<Text> {
  tab.click("Your polders")
  found = tab.texts(role(:menuitem))
  tab.press("escape")
  found
}

test "a second tab's change leaves the first tab's earthworks listed, whichever is closed" {
  first = dig_strip(["B1", "D1"])
  expect text_of(first, ".verdict > *") == "20 m³ less water | 80 m³ → 60 m³"
  second = open_tab("/")
  second.click("Restore the ground")
  expect offered(first) == [restored, dug] and offered(second) == [restored, dug]
  (closed, left) = each((second, first), (first, second))
  closed.close()
  expect offered(left) == [restored, dug]
  left.reload()
  expect offered(left) == [restored, dug]
  left.click("Your polders")
  left.click(css("[role=menuitem]", text: dug))
  expect text_of(left, ".ponds header p") == "60 m³ on 200 m²"
}

test "a polder that only one tab has open takes one place, through a reload or a later visit" {
  var tab = dig_strip(["B1"])
  match each("reload", "later visit", "another tab has come and gone") {
    "reload" => tab.reload()
    "later visit" => {
      tab.close()
      tab = open_tab("/")
    }
    else => open_tab("/").close()
  }

  lower(tab, ["B1", "D1"])
  expect offered(tab) == [dug]
}
