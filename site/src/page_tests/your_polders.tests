// The list brings back each polder as it was left.
import random
import test_tabs { BrowserTab, css, open_tab, role }

import ../rules/plan { Plan }
import ../rules/sketches { strip }
import ./helpers/opening { choose_example, open_plan, open_two_hollows, paste_polder }
import ./helpers/polders { dammed }
import ./helpers/saves { saved_plan }
import ./helpers/shown { text_of }
import ./helpers/visits { Visit, work_in }

with test_tabs

// Opens each polder that the page offers as someone's own, and describes it.
fn polders_to_be_had(tab: BrowserTab, describe: fn() -> Text) -> List<Text> {
  var found = Set.of([describe()])
  if tab.is_enabled("Your polders") {
    tab.click("Your polders")
    count = tab.count(role(:menuitem))
    tab.press("escape")

    // Opening the last one moves it to the top.
    for _ in 0..count {
      tab.click("Your polders")
      tab.click(css("[role=menuitem]:last-child"))
      found.add(describe())
    }
  }

  found.keys()
}

test "a polder outlasts a look at an example, another paste and another tab's edit" {
  tab = open_two_hollows()
  other = open_tab("/")
  paste_polder(tab, "0 2 1", name: "Beemster")
  tab.click("Use the lowest edge cell")
  match each("example", "paste", "tab") {
    "example" => { choose_example(tab, "Reigerpolder") }
    "paste" => {
      paste_polder(tab, "0 2 1", name: "Schermer")
      tab.click("Use the lowest edge cell")
    }
    else => other.click("Diagonal flow")
  }

  tab.reload()
  expect polders_to_be_had(tab, () => text_of(tab, ".map-title h2, .ponds header p"))
    .has("Beemster | 625 m³ on 625 m²")
}

test "each polder is offered once, as it was left, and an example only once it's been changed" {
  tab = open_two_hollows()
  expect tab.is_disabled("Your polders")
  tab.click("Pond 1")
  tab.click("Lower 25 cm")
  paste_polder(tab, "0 2 1", name: "Beemster")
  tab.click("Use the lowest edge cell")
  tab.click("Outlet A1")
  for button in ["Lower 25 cm", "Lower 25 cm", "Undo", "Undo"] { tab.click(button) }
  choose_example(tab, "Reigerpolder")
  tab.click("Your polders")
  expect text_of(tab, "[role=menuitem]")
    == "Beemster 3 × 1 cells, 0 changed, 1 outlet | Two hollows 8 × 5 cells, 1 changed, 1 outlet"
}

test "two tabs that dig at one gap each keep their polder, whichever digs deeper" {
  tabs = [open_two_hollows(), open_tab("/")]
  digs = [each(1, 2, 3), each(1, 2)]
  for at, tab in tabs {
    tab.type("Lower or raise by", "by 10 cm")
    tab.click("Pond 1")
    for _ in 0..digs[at] { tab.click("Lower 10 cm") }
  }

  tabs[0].reload()
  found = polders_to_be_had(tabs[0], () => text_of(tabs[0], ".verdict strong"))
  expect digs.all(count => found.has("{50 * count} m³ less water"))
}

test "a polder that was saved with no shelf goes on it when another is opened" {
  tab = open_plan(Plan("Slope", strip([0, 10], [0]), 20.0))
  paste_polder(tab, "0 2 1", name: "Beemster")
  tab.click("Use the lowest edge cell")
  expect polders_to_be_had(tab, () => text_of(tab, ".map-title h2")) == ["Beemster", "Slope"]
}

test "whatever two tabs do, a polder's state only gives way to a change to that polder" {
  set_time_limit(120s)
  var dice = random.new(each(0..6)), owed = List<Text>()
  tabs = [open_two_hollows(), open_tab("/")]
  for tab in tabs { tab.reload() }
  example = work_in(tabs[0])
  for turn in 0..20 {
    (tab, visit) = (tabs[dice.below(2)], Visit.all[dice.below(Visit.all.size)])
    (name, earlier) = (text_of(tab, ".map-title h2"), work_in(tab))
    visit.make(tab, turn)
    now = work_in(tab)
    if now == earlier or visit == :reload { continue }
    if visit is :dig | :undo | :redo and text_of(tab, ".map-title h2") == name {
      owed.retain(work => work != earlier)
    }

    if now != example { owed.push(now) }
  }

  later = open_tab("/")
  found = polders_to_be_had(later, () => work_in(later))
  expect not owed.is_empty() and owed.filter(work => not found.has(work)) == []
}

test "a polder keeps both sets of culverts among Your polders, and an example has none" {
  tab = open_plan(dammed())
  choose_example(tab, "Two hollows")
  expect text_of(tab, ".ponds header p") == "370 m³ on 800 m²"
  tab.reload()
  tab.click("Your polders")
  tab.click("Dam 6 × 1 cells, 0 changed, 1 outlet, 4 culverts")
  expect saved_plan(tab) == dammed()
}
