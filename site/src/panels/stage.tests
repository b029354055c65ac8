import test_tabs { BrowserTab, css, open_tab, role }

with test_tabs

// A line of text is a little taller than its font's size, so this is a font of about 11 pixels.
const legible = 12.0

test "the sample's numbers and dimensions can be read on a phone" {
  tab = open_tab("/")
  tab.resize(390, 800)
  numbers = tab.bounding_boxes(css("#drawing .layer-base .tag-number"))
  expect numbers.size == 10 and numbers.all(box => box.height >= legible)
  tab.click("Back wall")
  expect tab.bounding_boxes(css("#drawing .chain text")).all(box => box.height >= legible)
}
