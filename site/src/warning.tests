// No polder goes without a word.
import test_tabs { BrowserTab, css, open_tab }

import ./views/visits { open_two_hollows, text_of }

with test_tabs

fn paste_named(tab: BrowserTab, name: Str) {
  tab.paste("Polder map", "0 2 1")
  tab.type("Name", name)
  tab.click("Use these heights")
}

// What the menu says of the polder that goes next, which the paste dialog has to say too.
fn warning_in(tab: BrowserTab) -> Text {
  tab.click("Your polders")
  said = text_of(tab, "[role=menu] .next-to-go")
  tab.press("escape")
  tab.click("Paste heights")
  expect text_of(tab, ".paste .next-to-go") == said
  tab.click("Cancel")
  said
}

fn open_own(tab: BrowserTab, name: Str) {
  tab.click("Your polders")
  tab.click(css("[role=menuitem]", text: "{name} 3 × 1"))
}

test "a full list names the polder that goes next, and opening that keeps it" {
  set_time_limit(120s)
  tab = open_two_hollows()
  for number in 1..=19 { paste_named(tab, "P{number}") }
  expect warning_in(tab) == ""
  paste_named(tab, "P20")
  expect warning_in(tab) == "Your polders is full, and “P1” goes next. Opening it keeps it."
  open_own(tab, "P1")
  expect warning_in(tab) == "Your polders is full, and “P2” goes next. Opening it keeps it."
  paste_named(tab, "P21")
  tab.click("Your polders")
  names = tab.texts(css("[role=menuitem]")).map(text => Text(text.cut(' ').0))
  expect names.size == 20 and names.has("P1") and not names.has("P2")
}

const unread_polder = "The saved polder couldn't be read, so this is an example."

test "the page says that a saved polder is cut off, and says nothing on a first visit" {
  tab = open_tab("/")
  expect not tab.is_visible(unread_polder)
  paste_named(tab, "Beemster")
  saved = tab.stored(:local, "plan") else panic("nothing was saved")
  tab.store(:local, "plan", saved[..saved.size / 2])
  expect not tab.is_visible(unread_polder)
  tab.reload()
  expect text_of(tab, ".map-title h2") == "Reigerpolder" and tab.is_visible(unread_polder)
}
