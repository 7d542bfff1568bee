import test_tabs { css, open_tab, wait }

with test_tabs

test "the page opens by playing the search through an example" {
  tab = open_tab("/")
  tab.set_frame_rate(4)
  expect tab.count(css(".map .outlet-pin")) == 2 and tab.count(css(".map .gap-pin")) == 0
  wait(9s)
  expect tab.is_visible("Step 540 of 540") and tab.is_visible("Replay")
  expect tab.count(css(".map .gap-pin")) == 5
}

test "a replay can be slowed, paused and interrupted by a step" {
  tab = open_tab("/")
  tab.click("To the end")
  tab.click("Slow")
  tab.click("Replay")
  wait(2500ms)
  tab.click("Pause")
  wait(2s)
  expect tab.is_visible("Step 2 of 540")
  tab.click("Play")
  tab.click("Step back")
  wait(2s)
  expect tab.is_visible("Step 1 of 540") and tab.is_visible("Play")
}

test "dragging the timeline stops the replay at that step" {
  tab = open_tab("/")
  tab.type("Step", "300")
  wait(1s)
  expect tab.is_visible("Step 300 of 540") and tab.is_visible("Play")
}
