// Adding a culvert with two clicks.
import test_tabs { BrowserTab, css, open_tab }

import ../rules/plan { Plan }
import ../rules/sketches { strip, terrain_of, with_culverts }
import ../rules/terrain { Height }
import ./helpers/controls { add_culvert, click_cell, press_enter_on }
import ./helpers/opening { choose_example, open_plan, paste_polder }
import ./helpers/shown { drawn, text_of }

with test_tabs

fn open_dam() -> BrowserTab {
  open_plan(Plan("Dam", strip([0, 10, 100, 20, 30], [0]), 10.0))
}

test "two clicks add a culvert, as one change that replays the search" {
  tab = open_dam()
  tab.click("Culvert")
  click_cell(tab, "D1")
  expect drawn(tab, ".first-end") == "M70 10h0" and tab.is_disabled("Undo")
  expect text_of(tab, ".next-end") == "From D1: choose the other end"
  click_cell(tab, "B1")
  expect drawn(tab, ".pipes") == "M30 10L70 10" and drawn(tab, ".mouths") == "M30 10h0M70 10h0"
  expect tab.count(css(".first-end")) == 0 and text_of(tab, ".next-end") == ""
  expect tab.is_visible("Pause")
  tab.click("Undo")
  expect drawn(tab, ".pipes") == "" and tab.is_disabled("Undo")
}

test "Escape, another tool or another polder drops the first end, and nothing else does" {
  tab = open_dam()

  // This has the dam's shape, so only its being another polder can drop the end.
  paste_polder(tab, "0 1 2 3 4")
  tab.click("Use the lowest edge cell")
  tab.click("Culvert")
  press_enter_on(tab, "B1")
  tab.click("Culvert")
  tab.click("Diagonal flow")
  tab.click("Undo")
  expect tab.count(css(".first-end")) == 1
  match each("escape", "escape elsewhere", "tool", "example", "no outlet", "redo") {
    "escape" => tab.press_in("Polder map", "escape")
    "escape elsewhere" => tab.press_in("Heights", "escape")
    "tool" => tab.click("Lower")
    "example" => { choose_example(tab, "Two hollows") }
    "no outlet" => tab.click("Undo")
    else => {
      for button in ["Undo", "Undo", "Culvert"] { tab.click(button) }
      press_enter_on(tab, "B1")
      expect tab.count(css(".first-end")) == 1
      tab.click("Redo")
    }
  }

  expect tab.count(css(".first-end")) == 0
  tab.click("Culvert")
  press_enter_on(tab, "D1")
  expect drawn(tab, ".pipes") == ""
}

test "in Reigerpolder, ends that touch are refused, and Escape adds nothing" {
  tab = open_tab("/")
  add_culvert(tab, "E6", "F7")
  expect tab.is_visible("E6 and F7 touch. A culvert's ends need a cell between them.")
  press_enter_on(tab, "E6")
  expect tab.is_visible("Both ends are the same cell, E6.")
  expect drawn(tab, ".first-end") == "M90 110h0"
  tab.press("escape")
  expect tab.count(css(".first-end")) == 0 and drawn(tab, ".pipes") == ""
  expect tab.is_disabled("Undo")
}

test "the tool skips a pair that's there, and refuses a 201st" {
  level = terrain_of(16, List.filled(256, Height(0)), [0])
  pairs = [(0, 2)] + List.filled_by(199, place => (255, place))
  tab = open_plan(Plan("Full", with_culverts(level, pairs), 10.0))
  add_culvert(tab, "C1", "A1")
  expect tab.is_visible("There's already a culvert between C1 and A1.")
  add_culvert(tab, "A1", "D1")
  expect tab.is_visible("A polder can have up to 200 culverts, and A1 to D1 would be one more.")
  expect tab.is_disabled("Undo")
}
