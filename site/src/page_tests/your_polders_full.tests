// No polder leaves a full list without being named first.
import json
import random
import test_tabs { BrowserTab, css, open_tab }

import ../rules/shelf { Shelf }
import ./helpers/controls { click_here, point_at_cell, press_enter_on }
import ./helpers/opening { choose_example, open_two_hollows, open_with_list, paste_polder }
import ./helpers/polders { numbered }
import ./helpers/saves { saved_polders }
import ./helpers/shown { text_of }
import ./helpers/visits { Visit }

with test_tabs

// What the menu says of the polder that goes next, which the paste dialog has to say too.
fn warning_in(tab: BrowserTab) -> Text {
  tab.click("Your polders")
  said = text_of(tab, "[role=menu] .next-to-go")
  tab.press("escape")
  tab.click("Paste heights")
  expect text_of(tab, ".paste .next-to-go") == said
  tab.click("Cancel")
  said
}

test "a full list names the polder that goes next, and opening that keeps it" {
  set_time_limit(120s)
  tab = open_two_hollows()
  for number in 1..=19 { paste_polder(tab, "0 2 1", name: "P{number}") }
  expect warning_in(tab) == ""
  paste_polder(tab, "0 2 1", name: "P20")
  expect warning_in(tab) == "Your polders is full, and “P1” goes next. Opening it keeps it."
  tab.click("Your polders")
  tab.click(css("[role=menuitem]:last-child"))
  expect text_of(tab, ".map-title h2") == "P1"
  expect warning_in(tab) == "Your polders is full, and “P2” goes next. Opening it keeps it."
  paste_polder(tab, "0 2 1", name: "P21")
  tab.click("Your polders")
  names = tab.texts(css("[role=menuitem]")).map(text => Text(text.cut(' ').0))
  expect names.size == 20 and names.has("P1") and not names.has("P2")
}

test "the menu marks which polder goes next, since several may have one name" {
  tab = open_with_list(20, each(20, 1))
  marked = if text_of(tab, ".map-title h2") == "P1" { "P2" } else { "P1" }
  tab.click("Your polders")
  expect tab.texts(css("[role=menuitem]", showing: "goes next"))
    == ["{marked} 3 × 1 cells, 0 changed, 1 outlet goes next"]
}

test "whatever two tabs do, no polder goes unnamed, and a paste takes all that are named" {
  set_time_limit(120s)
  (count, open_number) = each((19, 19), (20, 20), (20, 1), (19, 99), (20, 99))
  tabs = [open_with_list(count, open_number), open_tab("/")]
  var dice = random.new(count + open_number)
  for turn in 0..12 {
    tab = tabs[dice.below(2)]
    visit = if turn % 4 == 0 { Visit.paste } else { Visit.all[dice.below(Visit.all.size)] }
    (warning, earlier, title) = (warning_in(tab), saved_polders(tab), text_of(tab, ".map-title h2"))
    visit.make(tab, turn)
    (now, is_same_polder) = (saved_polders(tab), text_of(tab, ".map-title h2") == title)
    gone = earlier.filter(plan => not now.has(plan) and not (is_same_polder and plan.name == title))
    expect gone.map(plan => plan.name).filter(name => not warning.contains("“{name}”")) == []
    if visit == :paste { expect warning.split_text("“").list().size - 1 == gone.size }
  }
}

fn warning_on_page(tab: BrowserTab) -> Text { text_of(tab, ".next-to-go") }

test "the page names the polder that a click on an example would push off, and the map stays put" {
  set_time_limit(240s)
  (tab, count) = (open_two_hollows(), each(20, 19))
  for number in 1..=count { paste_polder(tab, "0 2 1", name: "P{number}") }
  choose_example(tab, "Two hollows")
  tab.type("Lower or raise by", "by 10 cm")
  tab.click("Lower")
  expect warning_on_page(tab)
    == if count == 20 {
      "Your polders is full, and “P1” goes next. Opening it keeps it."
    } else {
      ""
    }

  point_at_cell(tab, "C4")
  sheet = tab.bounding_box("Polder map")
  expect text_of(tab, ".readout").starts_with("C4: ground −0.80 m")
  for _ in 0..2 {
    click_here(tab)
    expect tab.bounding_box("Polder map") == sheet and warning_on_page(tab) == ""
  }

  expect text_of(tab, ".readout").starts_with("C4: ground −1.00 m")
  expect saved_polders(tab).map(plan => plan.name)
    == ["Two hollows"] + List.filled_by(19, at => "P{count - at}")
}

test "whatever two tabs do with no menu or dialog that warns, the page names each polder that goes" {
  set_time_limit(240s)
  tabs = [open_with_list(20, 20), open_tab("/")]
  var dice = random.new(each(0..3)), gone_count = 0
  for turn in 0..20 {
    tab = tabs[dice.below(2)]
    visit = [Visit.example, :dig, :dig, :undo, :undo, :redo][dice.below(6)]
    (said, earlier, title) =
      (warning_on_page(tab), saved_polders(tab), text_of(tab, ".map-title h2"))
    visit.make(tab, turn)
    now = saved_polders(tab)
    gone = earlier.filter(plan => not now.has(plan) and plan.name != title).map(plan => plan.name)
    expect gone.filter(name => not said.contains("“{name}”")) == []
    gone_count += gone.size
  }

  expect gone_count > 0
}

// Each leaves a tab in which the step that's returned would push a polder off.
fn crowd(way: Str) -> (BrowserTab, Visit) {
  tab = open_with_list(20, if way.starts_with("unlisted") { 99 } else { 20 })
  match way {
    "unlisted" => (tab, :dig)
    "unlisted, for an example" => (tab, :example)
    "shared" => {
      _ = open_tab("/")
      (tab, :dig)
    }
    else => {
      // Another tab pushes off the polder that Undo or Redo would bring back.
      Visit.own.make(tab, 0)
      if way == "redo" { tab.click("Undo") }
      behind = numbered(if way == "redo" { 1 } else { 20 })
      plans = saved_polders(tab).map(plan => if plan == behind { numbered(21) } else { copy plan })
      tab.store(:local, "shelf", json.encode(Shelf { plans }))
      (tab, if way == "redo" { :redo } else { :undo })
    }
  }
}

test "each way to push a polder off has it named beforehand, with no menu or dialog open" {
  set_time_limit(120s)
  (tab, visit) = crowd(each("unlisted", "unlisted, for an example", "shared", "undo", "redo"))
  (said, earlier, title) = (warning_on_page(tab), saved_polders(tab), text_of(tab, ".map-title h2"))
  visit.make(tab, 0)
  now = saved_polders(tab)
  gone = earlier.filter(plan => not now.has(plan))
  expect gone.size == 1 and gone[0].name != title and said.contains("“{gone[0].name}”")
}

test "a tab that slept while the list filled up has the warning when it wakes" {
  tab = open_with_list(19, 99)
  expect warning_on_page(tab) == ""
  tab.hide()
  full = Shelf { plans: [numbered(20)] + saved_polders(tab) }
  tab.store(:local, "shelf", json.encode(full), is_heard: false)
  tab.show()
  expect warning_on_page(tab).contains("“P1”")
}

test "a full list gets no warning on the page while nothing there would push a polder off" {
  tab = open_with_list(20, each(20, 1))
  for visit in [Visit.dig, :undo, :redo, :own, :undo] {
    visit.make(tab, 0)
    expect warning_on_page(tab) == "" and saved_polders(tab).size == 20
  }
}

test "the warning is in sight in any window, however far it's scrolled, and when culverts are pasted" {
  set_time_limit(120s)
  (tab, _) = crowd("unlisted")
  (width, height) = each((1440, 900), (1100, 500), (390, 700))
  tab.resize(width, height)
  for distance in [0.0, 5000.0] {
    tab.scroll_by(css(".masthead"), 0.0, distance)
    box = tab.bounding_box(css(".next-to-go"))
    expect box.y >= 0.0 and box.y + box.height <= F64(height) and box.x + box.width <= F64(width)
  }

  said = warning_on_page(tab)
  tab.click("Paste culverts")
  expect text_of(tab, "dialog .next-to-go") == said
}

test "a polder that another tab has pushed off has two named, and a change puts it back" {
  set_time_limit(120s)
  first = open_tab("/")
  paste_polder(first, "0 0.50 0.20", name: "Q", cell_width: "10")
  first.click("Use the lowest edge cell")
  second = open_tab("/")
  for number in 1..=20 { paste_polder(second, "0 2 1", name: "P{number}") }
  expect warning_on_page(first)
    == "Your polders is full, and “P2” and “P1” go next. Opening one keeps it."
  first.click("Lower")
  press_enter_on(first, "B1")
  expect saved_polders(first).map(plan => plan.name)
    == ["Q"] + List.filled_by(19, at => "P{20 - at}")
  expect warning_on_page(first) == ""
}
