// Gaps that don't hold their pond's level alone.
import json
import test_tabs { BrowserTab, css, open_tab }

import ./rules/plan { Plan }
import ./rules/sketches { flooded, rough_plan, studied }
import ./views/visits { open_plan, text_of }

with test_tabs

fn open_example(title: Str) -> BrowserTab {
  tab = open_tab("/")
  tab.click("Examples")
  tab.click(title)
  tab.click("To the end")
  tab
}

test "Kreekrugpolder's pond 3 isn't said to hang on AI18 alone" {
  tab = open_example("Kreekrugpolder")
  tab.click("Pond 3")
  expect text_of(tab, ".inspector h2") == "Pond 3 spills at AI18"
  expect text_of(tab, ".ties p")
    == "Lowering AI18 alone won't lower this pond. It's tied with AH18, which holds the same level."
}

// Presses a button that digs, takes that back, and returns the levels that it gave.
fn levels_after(tab: BrowserTab, button: Str) -> List<Int> {
  tab.click(button)
  dug = json.try_decode<Plan>(tab.stored(:local, "plan") else "") else panic("nothing was saved")
  tab.click("Undo")
  flooded(dug.terrain()).drains.map(drain => Int(drain.level))
}

test "digging where the page says lowers each pond, and it warns of just the digs that wouldn't" {
  set_time_limit(120s)
  plan = rough_plan(each(0..8))
  (tab, study) = (open_plan(plan), studied(plan))
  tab.type("Lower or raise by", "by 1 cm")
  for place, pond in study.after.ponds {
    tab.click("Pond {study.names[place]}")
    is_warned = tab.has_text(css(".inspector"), "alone won't lower")
    alone = levels_after(tab, "Lower 1 cm")
    expect pond.cells.all(cell => alone[cell] == pond.level - if is_warned { 0 } else { 1 })
    if is_warned {
      together = levels_after(tab, "Lower them together by 1 cm")
      expect pond.cells.all(cell => together[cell] == pond.level - 1)
    }
  }
}
