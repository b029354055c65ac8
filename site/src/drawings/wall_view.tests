import test_tabs { open_tab }
import ../helpers { measured, open_kitchen }
import ../rules/helpers as rules_helpers { after_dishwasher }

with test_tabs

test "the window, the drain and the filler are drawn where they were measured" {
  tab = open_tab("/")
  tab.click("Back wall")

  // Here y is measured down from the ceiling.
  expect measured(tab, ".casing", ".plaster", 152) == ["x 48-88, y 14-54"]
  expect measured(tab, ".filler", ".plaster", 152)[0].starts_with("x 126-128")
  expect tab.attribute(test_tabs.css("#drawing .drain"), "cx") == "{68 * inch}"
}

test "a panel is drawn from the floor to the countertop, which overhangs it" {
  tab = open_kitchen(after_dishwasher([]))
  tab.click("Back wall")
  expect measured(tab, ".end-panel", ".plaster", 144) == ["x 63-64, y 61-96"]
  expect measured(tab, ".counter", ".plaster", 144) == ["x 0-65, y 60-61"]
}
