// Hiding puddles. The pasted cells are 10 m wide, so a centimeter of water on one of them is 1 m³.
import test_tabs { BrowserTab, css, open_blank_tab, open_tab }

import ./rules/plan { Plan }
import ./rules/sketches { noisy_plan, strip }
import ./rules/terrain { Height }
import ./views/visits { download, figures, open_plan, paste_heights, text_of }
import ./words/sheets { Sheet }

with test_tabs

fn paste_strip(heights: Str) -> BrowserTab {
  tab = paste_heights(heights, ["A1"])
  tab.click("Inspect")
  tab.click("To the end")
  tab
}

fn listed(tab: BrowserTab) -> Text { tab.texts(css(".ponds .gap-pin")).join(" ") }

fn hidden_note(tab: BrowserTab) -> Text { text_of(tab, ".puddles p") }

test "each choice hides the ponds that are no deeper, and Off brings them all back" {
  tab = paste_strip("0 0.30 0.28 0.50 0.45 0.70 0.64")
  expect text_of(tab, ".puddles option") == "Off | 2 cm | 5 cm | 10 cm | 20 cm"
  expect tab.value("Hide puddles") == "off" and listed(tab) == "1 2 3"
  for (choice, names, note) in [
    ("2 cm", "1 2", "1 puddle hidden, but in the total"),
    ("5 cm", "1", "2 puddles hidden, but in the total"),
    ("10 cm", "", "3 puddles hidden, but in the total"),
    ("Off", "1 2 3", ""),
  ] {
    tab.type("Hide puddles", choice)
    expect listed(tab) == names and hidden_note(tab) == note
    expect text_of(tab, ".ponds header p") == "13 m³ on 300 m²"
    expect tab.is_visible("No pond is deeper than 10 cm.") == names.is_empty()
  }
}

test "a pond keeps its name and figures when a larger one is hidden" {
  tab = paste_strip("0 0.20 0.16 0.16 0.16 0.16 0.50 0.38")
  tab.type("Hide puddles", "5 cm")
  expect figures(tab, ".ponds") == "2 | G1 | 0.50 m | 100 m² | 12 m³"
  expect download(tab, "Ponds").lines()[1..] == ["2,G1,0.50,100.00,12.0000,"]
}

test "the choice outlasts a reload, and applies to every polder" {
  tab = open_tab("/")
  tab.click("Examples")
  tab.click("Kreekrugpolder")
  expect listed(tab) == "1 2 3 4 5 6" and tab.is_visible("AA22")
  tab.type("Hide puddles", "2 cm")
  expect listed(tab) == "1 2 3 4 5" and not tab.is_visible("AA22")
  tab.type("Hide puddles", "20 cm")
  expect listed(tab) == "1 2 3 4"
  tab.reload()
  expect listed(tab) == "1 2 3 4" and hidden_note(tab).starts_with("2 puddles hidden")
  expect tab.value("Hide puddles") == "twenty"
  tab.click("Examples")
  tab.click("Reigerpolder")
  expect listed(tab) == "1 2 3 4" and not tab.is_visible("Y4")
  tab.type("Hide puddles", "Off")
  expect listed(tab) == "1 2 3 4 5" and tab.is_visible("Y4")
}

test "two tabs share the choice, and each keeps its step with nothing to undo" {
  (one, other) = (open_tab("/"), open_tab("/"))
  one.type("Step", "100")
  other.type("Step", "200")
  one.type("Hide puddles", "20 cm")
  expect listed(other) == "1 2 3 4"
  other.type("Hide puddles", "2 cm")
  expect listed(one) == "1 2 3 4 5" and one.value("Hide puddles") == "two"
  expect one.value("Step") == "100" and other.value("Step") == "200"
  expect [one, other].all(tab => tab.is_visible("Play") and tab.is_disabled("Undo"))
}

test "a saved choice that can't be read is Off" {
  tab = open_blank_tab()
  tab.store(:local, "puddle_depth", "7")
  tab.visit("/")
  expect tab.value("Hide puddles") == "off" and listed(tab) == "1 2 3 4 5"
}

test "no download but Ponds changes" {
  set_time_limit(120s)
  tab = open_plan(noisy_plan(1))
  whole = Sheet.all.map(sheet => download(tab, sheet.label))
  tab.type("Hide puddles", "20 cm")
  tab.reload()
  for place, sheet in Sheet.all {
    expect (download(tab, sheet.label) == whole[place]) == (sheet != :ponds)
  }
}

test "hiding all the ponds on a table's last page shows those that are left" {
  ground = List.filled_by(53, cell => Height(if cell % 2 == 0 { 0 } else { cell }))
  tab = open_plan(Plan("Furrows", strip(ground, [0]), 20.0))
  tab.click("Next page")
  expect listed(tab) == "26"
  tab.type("Hide puddles", "20 cm")
  expect listed(tab) == List.filled_by(16, place => "{place + 1}").join(" ")
}
