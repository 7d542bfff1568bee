// A polder that's open in several tabs.
import random
import test_tabs { BrowserTab, css, open_tab, role }

import ../examples/examples { is_example }
import ./helpers/controls { press_enter_on }
import ./helpers/opening { open_pasted }
import ./helpers/saves { saved_plan, saved_polders }
import ./helpers/shown { text_of }
import ./helpers/visits { Visit, work_in }

with test_tabs

const dug = "Your polder 5 × 1 cells, 2 changed, 1 outlet"
const restored = "Your polder 5 × 1 cells, 0 changed, 1 outlet"

fn lower(tab: BrowserTab, cells: [Str]) {
  tab.click("Lower")
  for cell in cells { press_enter_on(tab, cell) }
}

fn dig_strip(cells: [Str]) -> BrowserTab {
  tab = open_pasted("0 0.50 0.20 0.90 0.40")
  lower(tab, cells)
  tab
}

fn offered(tab: BrowserTab) -> List<Text> {
  tab.click("Your polders")
  found = tab.texts(role(:menuitem))
  tab.press("escape")
  found
}

test "a second tab's change leaves the first tab's earthworks listed, whichever is closed" {
  first = dig_strip(["B1", "D1"])
  expect text_of(first, ".verdict > *") == "20 m³ less water | 80 m³ → 60 m³"
  second = open_tab("/")
  second.click("Restore the ground")
  expect offered(first) == [restored, dug] and offered(second) == [restored, dug]
  (closed, left) = each((second, first), (first, second))
  closed.close()
  expect offered(left) == [restored, dug]
  left.reload()
  expect offered(left) == [restored, dug]
  left.click("Your polders")
  left.click(css("[role=menuitem]", text: dug))
  expect text_of(left, ".ponds header p") == "60 m³ on 200 m²"
}

test "a polder that only one tab has open takes one place, through a reload or a later visit" {
  var tab = dig_strip(["B1"])
  match each("reload", "later visit", "another tab has come and gone") {
    "reload" => tab.reload()
    "later visit" => {
      tab.close()
      tab = open_tab("/")
    }
    else => open_tab("/").close()
  }

  lower(tab, ["B1", "D1"])
  expect offered(tab) == [dug]
}

test "a tab that slept while another opened still leaves that one its polder" {
  tab = dig_strip(["B1", "D1"])
  key = tab.stored_keys(:local).first_where(key => key.starts_with("open/")) else panic("no mark")
  tab.hide()
  tab.store(:local, "open/other", tab.stored(:local, key), is_heard: false)
  tab.show()
  tab.click("Restore the ground")
  expect offered(tab) == [restored, dug]
}

test "whatever three tabs do, what each shows is listed, and only sharing takes a second place" {
  set_time_limit(240s)
  var dice = random.new(each(0..4))
  var tabs: List<BrowserTab> = [dig_strip(["B1"]), open_tab("/"), open_tab("/")]
  var shown = List.filled(3, saved_plan(tabs[0]))
  for turn in 0..20 {
    at = dice.below(3)
    if dice.below(5) == 0 {
      tabs[at].close()
      tabs[at] = open_tab("/")
      shown[at] = saved_plan(tabs[at])
    }

    visit = if dice.below(3) == 0 { Visit.dig } else { Visit.all[dice.below(Visit.all.size)] }
    (work, earlier) = (work_in(tabs[at]), saved_polders(tabs[at]))
    is_alone = shown.count(plan => plan == shown[at]) == 1 and not is_example(shown[at])
    visit.make(tabs[at], turn)
    if work_in(tabs[at]) != work { shown[at] = saved_plan(tabs[at]) }
    now = saved_polders(tabs[at])
    expect shown.filter(plan => not is_example(plan) and not now.has(plan)).map(plan => plan.name)
      == []
    if visit == :dig and is_alone { expect now.size == earlier.size }
  }
}
