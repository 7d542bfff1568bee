// Ways to get a polder onto the page.
import json
import test_tabs { BrowserTab, open_blank_tab, open_tab }

import ../../rules/plan { Plan }
import ../../rules/shelf { Shelf }
import ./controls { press_enter_on }
import ./polders { numbered }

pub fn choose_example(tab: BrowserTab, title: Str) {
  tab.click("Examples")
  tab.click(title)
}

// Opens the page on an example, at the end of its search.
pub fn open_example(title: Str) -> BrowserTab {
  tab = open_tab("/")
  choose_example(tab, title)
  tab.click("To the end")
  tab
}

// Many tests use the example "Two hollows", whose cells are 10 m wide, so that a centimeter of
// water on one cell is 1 m³. Inside its dike of 0.50 m it has:
//
//         A      B      C      D      E      F      G
//     2         -1.20  -0.40  -1.30  -1.10  -0.50  -1.00
//     3  -2.00  -1.60  -0.30  -1.50  -1.20   0.10  -1.40
//     4         -1.40  -0.80  -1.10  -0.70   0.20  -0.60
//
// From the outlet A3, the search takes B3, B4, B2 and the gap C4, which is step 5. Then come pond 1
// (D4, D3, E3, D2, E2), E4, the gap F2 at step 12, and pond 2 (G2, G3, G4).
pub fn open_two_hollows() -> BrowserTab {
  tab = open_example("Two hollows")
  tab.type("Lower or raise by", "by 25 cm")
  tab
}

// Opens the page on a plan that it finds saved, at the end of its search.
pub fn open_plan(plan: Plan) -> BrowserTab {
  tab = open_blank_tab()
  tab.store(:local, "plan", json.encode(plan))
  tab.visit("/")
  if plan.baseline.is_outlet.has(true) { tab.click("To the end") }
  tab
}

// The new polder has no outlet yet. A field that isn't given stays as the dialog has it.
pub fn paste_polder(tab: BrowserTab, heights: Str, name: Str? = none, cell_width: Str? = none) {
  tab.paste("Polder map", heights)
  if name is some(text) { tab.type("Name", text) }
  if cell_width is some(text) { tab.type("Cell width (m)", text) }
  tab.click("Use these heights")
}

// Opens the page on pasted heights, at the end of their search and with Inspect in hand. The cells
// are 10 m wide, so a centimeter of water on one of them is 1 m³.
pub fn open_pasted(heights: Str, outlets: [Str] = ["A1"]) -> BrowserTab {
  tab = open_tab("/")
  paste_polder(tab, heights, cell_width: "10")
  for outlet in outlets { press_enter_on(tab, outlet) }
  if not outlets.is_empty() {
    tab.click("Inspect")
    tab.click("To the end")
  }

  tab
}

// The list runs from the highest number down to P1, and needn't have the polder that's open.
pub fn open_with_list(count: Int, open_number: Int) -> BrowserTab {
  tab = open_blank_tab()
  tab.store(:local, "shelf", json.encode(Shelf {
    plans: List.filled_by(count, at => numbered(count - at)),
  }))

  tab.store(:local, "plan", json.encode(numbered(open_number)))
  tab.visit("/")
  tab
}
