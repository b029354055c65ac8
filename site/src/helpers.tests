// What the page tests share.
import test_tabs { BrowserTab, css }

pub fn sums(tab: BrowserTab) -> List<Text> { tab.texts(css(".sum dd")) }

// Reads the dimensions on the drawing, from the first wall or row to the last.
pub fn dimensions(tab: BrowserTab) -> Text { tab.texts(css("#drawing .chain text")).join(" ") }

pub fn base_codes(tab: BrowserTab) -> Text {
  tab.texts(css("#drawing .layer-base .tag-code")).join(" ")
}

pub fn enter(tab: BrowserTab, field: Str, text: Str) {
  tab.type(field, text)
  tab.press("enter")
}
