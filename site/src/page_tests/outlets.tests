// Marking outlets, and a polder that has none.
import test_tabs { css }

import ../rules/plan { Plan }
import ../rules/sketches { strip }
import ./helpers/controls { click_cell }
import ./helpers/opening { choose_example, open_plan, open_two_hollows }
import ./helpers/shown { drawn, figures, text_of }

with test_tabs

test "with no outlet the page asks for one, and offers the edge" {
  tab = open_two_hollows()
  tab.click("Outlet")
  click_cell(tab, "A3")
  expect tab.is_visible("Where does the water leave?") and tab.count(css(".player")) == 0
  tab.click("Use the lowest edge cell")
  expect figures(tab, ".outlets") == "A3 | −2.00 m | 4,000 m²"
  tab.click("Undo")
  tab.click("Use the whole edge")
  expect tab.count(css(".map .outlet-pin")) == 22
  expect text_of(tab, ".outlets header p") == "4,000 m² drained, of 4,000 m²"
}

test "digging out a second outlet drains a pond, and takes land from the first" {
  tab = open_two_hollows()
  tab.click("Outlet")
  click_cell(tab, "H3")
  expect figures(tab, ".outlets") == "A3 | −2.00 m | 3,900 m² | H3 | 0.50 m | 100 m²"
  tab.type("Ground (m)", "-1.5")
  tab.press("enter")

  // H3 now gets columns F to H, apart from F5. E4 reaches that at -0.70 m, before G4 can at -0.60.
  expect figures(tab, ".outlet-changes")
    == "A3 | 3,900 m² | 2,600 m² | −1,300 m² | H3 | 100 m² | 1,400 m² | +1,300 m²"
  expect figures(tab, ".pond-changes") == "2 drained | 150 m³ | 0 m³ | −150 m³"
  tab.click("To the end")
  expect drawn(tab, ".divides") == "M100 0v20M100 20v20M100 40v20M100 60v20M100 80h20M120 80v20"
}

test "the tool in hand suits a polder that has no outlet, and then one that has" {
  tab = open_plan(Plan("Slope", strip([0, 10], []), 20.0))
  tool = ".toolbar [aria-pressed=true]"
  expect text_of(tab, tool) == "Outlet"
    and tab.count(css(".is-editing")) == 1
    and tab.is_disabled("CSV")
  tab.click("Use the lowest edge cell")
  expect text_of(tab, tool) == "Inspect" and tab.count(css(".is-editing")) == 0
  tab.click("Undo")
  expect text_of(tab, tool) == "Outlet"
  choose_example(tab, "Two hollows")
  expect text_of(tab, tool) == "Inspect" and text_of(tab, ".step-count") == "Step 0 of 40"
}
