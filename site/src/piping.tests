// Culverts, as earthworks that are compared and saved.
import json
import test_tabs { open_blank_tab }

import ./rules/plan { Plan }
import ./rules/sketches { culverts_of, strip, with_culverts }
import ./views/visits { open_plan, text_of }

with test_tabs

// Three culverts have been added to its baseline's two, and one of those has been removed.
fn dammed() -> Plan {
  survey = with_culverts(strip([0, 10, 100, 20, 30, 40], [0]), [(2, 4), (2, 5)])
  culverts = culverts_of(survey.grid, [(2, 4), (1, 3), (1, 4), (3, 5)])
  Plan { ..Plan("Dam", survey, 10.0), culverts }
}

test "the comparison counts the culverts that were added and removed, beside any earth" {
  tab = open_plan(dammed())
  expect text_of(tab, ".comparison header p, .verdict strong")
    == "3 culverts added, 1 culvert removed | 210 m³ less water"
  tab.click("Outlet A1")
  tab.click("Lower 10 cm")
  tab.reload()
  expect text_of(tab, ".comparison header p")
    == "1 cell, 10 m³ dug, 3 culverts added, 1 culvert removed"
}

test "a polder keeps both sets of culverts among Your polders, and an example has none" {
  tab = open_plan(dammed())
  tab.click("Examples")
  tab.click("Two hollows")
  expect text_of(tab, ".ponds header p") == "370 m³ on 800 m²"
  tab.reload()
  tab.click("Your polders")
  tab.click("Dam 6 × 1 cells, 0 changed, 1 outlet, 4 culverts")
  expect json.try_decode<Plan>(tab.stored(:local, "plan") else "") == dammed()
}

test "polders that were saved before there were culverts open with none" {
  survey = `{"grid":{"columns":3,"rows":1,"joins_corners":true},"ground":[0,50,10],"is_outlet":[true,false,false]}`
  plan = `{"name":"Old","cell_width":10,"survey":` + survey + `,"ground":[0,40,10]}`
  tab = open_blank_tab()
  tab.store(:local, "plan", plan)
  tab.store(:local, "shelf", `{"plans":[` + plan + `]}`)
  tab.visit("/")
  expect text_of(tab, ".comparison header p, .verdict span") == "1 cell, 10 m³ dug | 40 m³ → 30 m³"
  tab.click("Your polders")
  expect text_of(tab, "[role=menuitem]") == "Old 3 × 1 cells, 1 changed, 1 outlet"
}

test "a saved polder with a culvert that can't be there gives way to the example" {
  (good, bad) = each(
    (`"first":3,"second":5`, `"first":3,"second":6`),
    (`"first":3,"second":5`, `"first":3,"second":4`),
    (`"first":3,"second":5`, `"first":1,"second":3`),
    (`"first":2,"second":5`, `"first":5,"second":2`),
  )

  tab = open_blank_tab()
  tab.store(:local, "plan", json.encode(dammed()).replace(good, bad))
  tab.visit("/")
  expect text_of(tab, ".map-title h2") == "Reigerpolder"
}
