// The open polder is there after a reload, even if an earlier release saved it.
import test_tabs { open_blank_tab, open_tab }

import ./helpers/opening { open_two_hollows }
import ./helpers/shown { text_of }

with test_tabs

test "the polder and its earthworks are there after a reload" {
  tab = open_two_hollows()
  tab.click("Pond 1")
  tab.click("Lower 25 cm")
  tab.click("Lower 25 cm")
  tab.click("Undo")
  tab.reload()
  expect text_of(tab, ".verdict span") == "370 m³ → 245 m³"
}

test "an edit that can't be saved is still made, and the page says so" {
  tab = open_two_hollows()
  tab.set_storage_full(true)
  tab.click("Pond 1")
  tab.click("Lower 25 cm")
  expect text_of(tab, ".verdict span") == "370 m³ → 245 m³"
  expect tab.screen().contains("Your changes couldn't be saved on this device.")
}

test "a second tab's work doesn't disturb the first" {
  tab = open_two_hollows()
  other = open_tab("/")
  other.click("Pond 1")
  other.click("Lower 10 cm")
  expect text_of(other, ".ponds header p") == "320 m³ on 800 m²"
  expect text_of(tab, ".ponds header p") == "370 m³ on 800 m²"
}

test "polders that were saved before there were culverts open with none" {
  survey = `{"grid":{"columns":3,"rows":1,"joins_corners":true},"ground":[0,50,10],"is_outlet":[true,false,false]}`
  plan = `{"name":"Old","cell_width":10,"survey":` + survey + `,"ground":[0,40,10]}`
  tab = open_blank_tab()
  tab.store(:local, "plan", plan)
  tab.store(:local, "shelf", `{"plans":[` + plan + `]}`)
  tab.visit("/")
  expect text_of(tab, ".comparison header p, .verdict span") == "1 cell, 10 m³ dug | 40 m³ → 30 m³"
  tab.click("Your polders")
  expect text_of(tab, "[role=menuitem]") == "Old 3 × 1 cells, 1 changed, 1 outlet"
}
