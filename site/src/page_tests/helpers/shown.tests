// Reads back what the page shows.
import test_tabs { BrowserTab, css }

pub fn text_of(tab: BrowserTab, selector: Str) -> Text { tab.texts(css(selector)).join(" | ") }

// All the cells of the table in a part of the page.
pub fn figures(tab: BrowserTab, part: Str) -> Text {
  tab.texts(css("{part} td")).filter(text => not text.is_empty()).join(" | ")
}

pub fn drawn(tab: BrowserTab, selector: Str) -> Text {
  tab.attribute(css(selector), "d") else panic("it isn't a path")
}
