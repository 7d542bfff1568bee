// Playing the search, and stepping through it.
import test_tabs { css, open_blank_tab, open_tab, wait }

import ./helpers/opening { choose_example, open_two_hollows }
import ./helpers/shown { text_of }

with test_tabs

test "the page opens by playing the search through an example" {
  tab = open_tab("/")
  tab.set_frame_rate(4)
  expect tab.count(css(".map .outlet-pin")) == 2 and tab.count(css(".map .gap-pin")) == 0
  wait(9s)
  expect tab.is_visible("Step 540 of 540") and tab.is_visible("Replay")
  expect tab.count(css(".map .gap-pin")) == 5
}

test "a replay can be slowed, paused and interrupted by a step" {
  tab = open_tab("/")
  tab.click("To the end")
  tab.click("Slow")
  tab.click("Replay")
  wait(2500ms)
  tab.click("Pause")
  wait(2s)
  expect tab.is_visible("Step 2 of 540")
  tab.click("Play")
  tab.click("Step back")
  wait(2s)
  expect tab.is_visible("Step 1 of 540") and tab.is_visible("Play")
}

test "each pace makes as many steps in a second as the polder's size calls for" {
  (example, pace, steps) = each(
    ("Two hollows", "Normal", 5),
    ("Two hollows", "Fast", 20),
    ("Reigerpolder", "Normal", 67),
    ("Reigerpolder", "Fast", 270),
  )

  tab = open_tab("/")
  tab.set_frame_rate(4)
  tab.click(pace)
  choose_example(tab, example)
  expect text_of(tab, ".transport [aria-pressed=true]") == pace
  wait(1s)
  expect tab.value("Step") == "{steps}"
}

test "a screen reader hears a step that's made by hand, and no button steps past an end" {
  tab = open_two_hollows()
  buttons = ["To the start", "Step back", "Step forward", "To the end"]
  expect buttons.map(button => tab.is_enabled(button)) == [true, true, false, false]
  expect tab.attribute(css(".narration"), "aria-live") == "polite"
  tab.click("Replay")
  expect buttons.map(button => tab.is_enabled(button)) == [false, false, true, true]
  expect tab.attribute(css(".narration"), "aria-live") == "off"
}

test "opening a smaller polder ends the replay of the larger one" {
  tab = open_tab("/")
  tab.type("Step", "500")
  tab.click("Play")
  choose_example(tab, "Two hollows")
  tab.click("Fast")
  wait(3s)
  expect tab.is_visible("Step 40 of 40") and tab.is_visible("Replay")
}

test "nothing plays by itself for someone who has asked for less motion" {
  tab = open_blank_tab()
  tab.set_reduced_motion(true)
  tab.visit("/")
  expect tab.is_visible("Step 540 of 540")
  choose_example(tab, "Two hollows")
  tab.click("Pond 2")
  expect tab.is_visible("Step 12 of 40")
}
