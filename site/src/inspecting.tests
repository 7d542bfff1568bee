import test_tabs { css, wait }

import ./views/visits { click_cell, drawn, open_two_hollows, text_of }

with test_tabs

test "clicking a pond rewinds to the gap that set its level" {
  tab = open_two_hollows()
  click_cell(tab, "G4")
  wait(1s)
  expect tab.is_visible("Step 12 of 40") and tab.is_visible("Pond 2 spills at F2")
  expect text_of(tab, ".facts dd") == "−0.50 m | 150 m³ | 90 cm"
  tab.click("Watch it fill")
  wait(2s)
  expect tab.is_visible("Step 15 of 40") and tab.is_visible("Play")
  tab.click("Rewind to the gap")
  wait(1s)
  expect tab.is_visible("Step 12 of 40")
}

test "a pond's way out is drawn on the map and from the side" {
  tab = open_two_hollows()
  tab.click("Pond 2")
  expect tab.is_visible("Along the arrows, from G3 to outlet A3.")

  // G3, F2, E3, D4, C4, B3, A3.
  expect drawn(tab, ".way-out") == "M130 50L110 30L90 50L70 70L50 70L30 50L10 50"
  expect drawn(tab, ".route .land") == "M0 219V140h1V50h1V120h1V110h1V80h1V160h1V200h1V219z"
  expect drawn(tab, ".route .water") == "M0 200V50h1V50h1V80h1V80h1V80h1V160h1V200h1V200z"
}

test "a second pond can be chosen in the middle of a rewind" {
  tab = open_two_hollows()
  tab.click("Pond 1")
  wait(200ms)
  tab.click("Pond 2")
  wait(1s)
  expect tab.is_visible("Step 12 of 40")
}

test "a click on dry land, or on a hollow that hasn't filled yet, only selects" {
  tab = open_two_hollows()
  tab.type("Step", "3")
  click_cell(tab, "B2")
  expect tab.is_visible("B2 stays dry")
  click_cell(tab, "G2")
  wait(1s)
  expect tab.is_visible("G2 lies under pond 2") and tab.is_visible("Step 3 of 40")
  expect text_of(tab, ".facts dd") == "−0.50 m | 150 m³ | 50 cm"
  tab.click("Deselect")
  expect tab.count(css(".inspector")) == 0
}

test "a second click on a pond leaves its gap selected, though the water has been wound away" {
  tab = open_two_hollows()
  click_cell(tab, "G4")
  wait(1s)
  click_cell(tab, "G4")
  expect tab.is_visible("Pond 2 spills at F2")
}
