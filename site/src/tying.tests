// Gaps that don't hold their pond's level alone.
import test_tabs { BrowserTab, open_tab }

import ./views/visits { text_of }

with test_tabs

fn open_example(title: Str) -> BrowserTab {
  tab = open_tab("/")
  tab.click("Examples")
  tab.click(title)
  tab.click("To the end")
  tab
}

test "Kreekrugpolder's pond 3 isn't said to hang on AI18 alone" {
  tab = open_example("Kreekrugpolder")
  tab.click("Pond 3")
  expect text_of(tab, ".inspector h2") == "Pond 3 spills at AI18"
  expect text_of(tab, ".ties p")
    == "Lowering AI18 alone won't lower this pond. It's tied with AH18, which holds the same level."
}
