// What the page does with a save that it can't read.
import json
import test_tabs { open_blank_tab, open_tab, wait }

import ./helpers/opening { open_two_hollows, open_with_list, paste_polder }
import ./helpers/polders { dammed }
import ./helpers/saves { saved_text }
import ./helpers/shown { ponds_in_table, text_of }

with test_tabs

test "a saved polder whose sizes disagree gives way to the example" {
  tab = open_two_hollows()
  saved = saved_text(tab, "plan")
  tab.store(:local, "plan", saved.replace(`"rows":5`, `"rows":6`))
  tab.reload()
  expect text_of(tab, ".map-title h2") == "Reigerpolder"
}

test "a saved polder with a culvert that can't be there gives way to the example" {
  (good, bad) = each(
    (`"first":3,"second":5`, `"first":3,"second":6`),
    (`"first":3,"second":5`, `"first":3,"second":4`),
    (`"first":3,"second":5`, `"first":1,"second":3`),
    (`"first":2,"second":5`, `"first":5,"second":2`),
  )

  tab = open_blank_tab()
  tab.store(:local, "plan", json.encode(dammed()).replace(good, bad))
  tab.visit("/")
  expect text_of(tab, ".map-title h2") == "Reigerpolder"
}

const unread_list = "Your polders couldn't be read, so that list starts empty."

const unread_polder = "The saved polder couldn't be read, so the page opened an example."

test "the page says that a saved polder is cut off, and says nothing on a first visit" {
  tab = open_tab("/")
  expect not tab.is_visible(unread_polder)
  paste_polder(tab, "0 2 1", name: "Beemster")
  saved = saved_text(tab, "plan")
  tab.store(:local, "plan", saved[..saved.size / 2])
  expect not tab.is_visible(unread_polder)
  tab.reload()
  tab.click("To the end")
  wait(1m)
  expect text_of(tab, ".map-title h2") == "Reigerpolder" and tab.is_visible(unread_polder)
}

test "the page says which save it can't read, whatever is wrong with it" {
  (tab, key) = (open_with_list(2, 2), each("plan", "shelf"))
  saved = saved_text(tab, key)
  damaged = each(
    Text(saved),
    "",
    "null",
    Text(saved[..saved.size - 1]),
    saved.replace(`"rows":1`, `"rows":2`),
    saved.replace("20", "2000000"),
  )

  tab.store(:local, key, damaged)
  tab.reload()
  expect tab.is_visible(unread_polder) == (text_of(tab, ".map-title h2") != "P2")
  expect tab.is_visible(unread_list) == tab.is_disabled("Your polders")
  expect (tab.is_visible(unread_polder) or tab.is_visible(unread_list)) == (damaged != saved)
}

test "a saved choice that can't be read is Off" {
  tab = open_blank_tab()
  tab.store(:local, "puddle_depth", "7")
  tab.visit("/")
  expect tab.value("Hide puddles") == "off" and ponds_in_table(tab) == "1 2 3 4 5"
}
