// What the page tests share.
import json
import test_tabs { BrowserTab, css, open_tab }
import ./rules/kitchen { Kitchen }

pub fn sums(tab: BrowserTab) -> List<Text> { tab.texts(css(".sum dd")) }

// Reads the dimensions on the drawing, from the first wall or row to the last.
pub fn dimensions(tab: BrowserTab) -> Text { tab.texts(css("#drawing .chain text")).join(" ") }

pub fn base_codes(tab: BrowserTab) -> Text {
  tab.texts(css("#drawing .layer-base .tag-code")).join(" ")
}

pub fn enter(tab: BrowserTab, field: Str, text: Str) {
  tab.type(field, text)
  tab.press("enter")
}

pub fn open_kitchen(kitchen: Kitchen) -> BrowserTab {
  tab = open_tab("/")
  tab.store(:local, "kitchen", json.encode(kitchen))
  tab
}
