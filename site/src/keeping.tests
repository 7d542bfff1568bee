import test_tabs { open_tab, role }

import ./views/visits { open_two_hollows, text_of }

with test_tabs

test "the polder and its earthworks are there after a reload" {
  tab = open_two_hollows()
  tab.click("Pond 1")
  tab.click("Lower 25 cm")
  tab.click("Lower 25 cm")
  tab.click("Undo")
  tab.reload()
  expect text_of(tab, ".verdict span") == "370 m³ → 245 m³"
}

test "an edit that can't be saved is still made, and the page says so" {
  tab = open_two_hollows()
  tab.set_storage_full(true)
  tab.click("Pond 1")
  tab.click("Lower 25 cm")
  expect text_of(tab, ".verdict span") == "370 m³ → 245 m³"
  expect tab.screen().contains("Your changes couldn't be saved on this device.")
}

test "a second tab's work doesn't disturb the first" {
  tab = open_two_hollows()
  other = open_tab("/")
  other.click("Pond 1")
  other.click("Lower 10 cm")
  expect text_of(other, ".ponds header p") == "320 m³ on 800 m²"
  expect text_of(tab, ".ponds header p") == "370 m³ on 800 m²"
}

test "a saved polder whose sizes disagree gives way to the example" {
  tab = open_two_hollows()
  saved = tab.stored(:local, "plan") else panic("nothing was saved")
  tab.store(:local, "plan", saved.replace(`"rows":5`, `"rows":6`))
  tab.reload()
  expect text_of(tab, ".map-title h2") == "Reigerpolder"
}

test "each download has the results with the earthworks" {
  tab = open_two_hollows()
  tab.click("Pond 1")
  tab.click("Lower 25 cm")
  for (label, line, expected) in [
    ("Ponds", 1, "1,C4,-1.05,500.00,95.0000"),
    ("Filled levels", 3, "0.50,-1.40,-1.05,-1.05,-0.70,0.20,-0.50,0.50"),
    ("Water depths", 3, "0.00,0.00,0.00,0.05,0.00,0.00,0.10,0.00"),
    ("Each cell's outlet", 3, "A3,A3,A3,A3,A3,A3,A3,A3"),
    ("Ground, with earthworks", 3, "0.50,-1.40,-1.05,-1.10,-0.70,0.20,-0.60,0.50"),
  ] {
    tab.click("CSV")
    tab.click(role(:menuitem, label))
    file = tab.downloads().last() else panic("nothing was downloaded")
    expect file.text().lines()[line] == expected
  }
}
