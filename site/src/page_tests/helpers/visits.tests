// The steps from which the tests of Your polders choose at random.
import test_tabs { BrowserTab, css }

import ./opening { choose_example, paste_polder }
import ./shown { text_of }

pub type Visit = paste | example | own | dig | undo | redo | reload

// Does that if the page offers it.
pub fn Visit.make(self, tab: BrowserTab, turn: Int) {
  match self {
    :paste => {
      paste_polder(tab, "0 2 1", name: "Polder {turn}")
      tab.click("Use the lowest edge cell")
    }
    :example => { choose_example(tab, "Two hollows") }
    :own => if tab.is_enabled("Your polders") {
      tab.click("Your polders")
      tab.click(css("[role=menuitem]:last-child"))
    }
    :dig => if tab.is_visible("Outlets") {
      tab.press_in("Polder map", "down")
      tab.type("Ground (m)", "{turn + 10}")
      tab.click("Set")
    }
    :undo => if tab.is_enabled("Undo") { tab.click("Undo") }
    :redo => if tab.is_enabled("Redo") { tab.click("Redo") }
    :reload => tab.reload()
  }
}

// Tells one state of a small polder from another, by what the page shows.
pub fn work_in(tab: BrowserTab) -> Text {
  "{text_of(tab, ".map-title h2, .heights text")} | {tab.count(css(".map .outlet-pin"))}"
}
