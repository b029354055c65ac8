import test_tabs { open_tab }
import ../helpers { measured }

with test_tabs

test "the window, the drain and the filler are drawn where they were measured" {
  tab = open_tab("/")
  tab.click("Back wall")

  // Here y is measured down from the ceiling.
  expect measured(tab, ".casing", ".plaster", 152) == ["x 48-88, y 14-54"]
  expect measured(tab, ".filler", ".plaster", 152)[0].starts_with("x 126-128")
  expect tab.attribute(test_tabs.css("#drawing .drain"), "cx") == "{68 * inch}"
}
