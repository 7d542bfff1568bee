import test_tabs { css, open_blank_tab, open_tab, wait }

import ./page_tests/helpers/opening { choose_example, open_two_hollows }
import ./page_tests/helpers/shown { figures, text_of }

with test_tabs

test "the page opens by playing the search through an example" {
  tab = open_tab("/")
  tab.set_frame_rate(4)
  expect tab.count(css(".map .outlet-pin")) == 2 and tab.count(css(".map .gap-pin")) == 0
  wait(9s)
  expect tab.is_visible("Step 540 of 540") and tab.is_visible("Replay")
  expect tab.count(css(".map .gap-pin")) == 5
}

test "a replay can be slowed, paused and interrupted by a step" {
  tab = open_tab("/")
  tab.click("To the end")
  tab.click("Slow")
  tab.click("Replay")
  wait(2500ms)
  tab.click("Pause")
  wait(2s)
  expect tab.is_visible("Step 2 of 540")
  tab.click("Play")
  tab.click("Step back")
  wait(2s)
  expect tab.is_visible("Step 1 of 540") and tab.is_visible("Play")
}

test "each pace makes as many steps in a second as the polder's size calls for" {
  (example, pace, steps) = each(
    ("Two hollows", "Normal", 5),
    ("Two hollows", "Fast", 20),
    ("Reigerpolder", "Normal", 67),
    ("Reigerpolder", "Fast", 270),
  )

  tab = open_tab("/")
  tab.set_frame_rate(4)
  tab.click(pace)
  choose_example(tab, example)
  expect text_of(tab, ".transport [aria-pressed=true]") == pace
  wait(1s)
  expect tab.value("Step") == "{steps}"
}

test "a screen reader hears a step that's made by hand, and no button steps past an end" {
  tab = open_two_hollows()
  buttons = ["To the start", "Step back", "Step forward", "To the end"]
  expect buttons.map(button => tab.is_enabled(button)) == [true, true, false, false]
  expect tab.attribute(css(".narration"), "aria-live") == "polite"
  tab.click("Replay")
  expect buttons.map(button => tab.is_enabled(button)) == [false, false, true, true]
  expect tab.attribute(css(".narration"), "aria-live") == "off"
}

test "dragging the timeline stops the replay at that step" {
  tab = open_tab("/")
  tab.type("Step", "300")
  wait(1s)
  expect tab.is_visible("Step 300 of 540") and tab.is_visible("Play")
}

test "the tables have each pond and outlet" {
  tab = open_two_hollows()
  expect figures(tab, ".ponds")
    == "1 | C4 | −0.80 m | 500 m² | 220 m³ | 2 | F2 | −0.50 m | 300 m² | 150 m³"
  expect text_of(tab, ".ponds header p") == "370 m³ on 800 m²"
  expect figures(tab, ".outlets") == "A3 | −2.00 m | 4,000 m²"
  expect text_of(tab, ".outlets header p") == "4,000 m² drained, of 4,000 m²"
}

test "each kind of step is put into words" {
  tab = open_two_hollows()
  for (step, sentence) in [
    (
      "0",
      "The frontier starts with 1 outlet. Each step takes its lowest cell, and adds that cell's neighbors.",
    ),
    ("1", "Took outlet A3, the lowest on the frontier at −2.00 m."),
    ("3", "Took B4, the lowest on the frontier at −1.40 m."),
    (
      "5",
      "Took C4, the lowest on the frontier at −0.80 m. Lower ground lies behind it, so this is the gap that sets pond 1.",
    ),
    (
      "14",
      "Took G3, the lowest on the frontier at −0.50 m. It was raised 90 cm, to the level of pond 2.",
    ),
  ] {
    tab.type("Step", step)
    expect text_of(tab, ".narration") == sentence
  }
}

test "opening a smaller polder ends the replay of the larger one" {
  tab = open_tab("/")
  tab.type("Step", "500")
  tab.click("Play")
  choose_example(tab, "Two hollows")
  tab.click("Fast")
  wait(3s)
  expect tab.is_visible("Step 40 of 40") and tab.is_visible("Replay")
}

test "nothing plays by itself for someone who has asked for less motion" {
  tab = open_blank_tab()
  tab.set_reduced_motion(true)
  tab.visit("/")
  expect tab.is_visible("Step 540 of 540")
  choose_example(tab, "Two hollows")
  tab.click("Pond 2")
  expect tab.is_visible("Step 12 of 40")
}

test "the page survives being used at random" {
  set_time_limit(240s)
  open_two_hollows().run_random_steps(80)
}
