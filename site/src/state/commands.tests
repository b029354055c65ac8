import test_tabs { css, open_tab }
import ../helpers { base_codes, dimensions }

with test_tabs

test "a cabinet can be picked, pushed, swapped and removed by the keyboard" {
  tab = open_tab("/")
  tab.press_in("2 B21R, Door base", "enter")
  tab.press("left")
  tab.press("shift+left")
  expect dimensions(tab).starts_with("18⅞ 36 21 1⅛ 36")
  tab.press("[")
  expect tab.is_focused("1 B21R, Door base")
  tab.press(each("delete", "backspace"))
  expect base_codes(tab).starts_with("REF36 LS36")
  tab.press("ctrl+z")
  expect base_codes(tab).starts_with("B21R REF36")
}

test "Undo keeps the last 200 steps" {
  set_time_limit(180s)
  tab = open_tab("/")
  for control in [
    "Kitchen",
    "Start with an empty room",
    "One wall",
    "Cabinets",
    "Add Drawer base",
  ] {
    tab.click(control)
  }

  expect dimensions(tab) == "24 120"
  tab.focus("1 DB24, Drawer base")
  for _ in 0..201 { tab.press("shift+right") }
  expect dimensions(tab) == "25⅛ 24 94⅞"
  for _ in 0..200 { tab.click("Undo") }
  expect tab.is_disabled("Undo") and dimensions(tab) == "⅛ 24 119⅞"
}

test "keys that are meant for a field or the tabs leave the selected cabinet alone" {
  tab = open_tab("/")
  tab.press_in("2 B21R, Door base", "enter")
  tab.press_in("From the left end", "backspace")
  tab.press("escape")
  tab.press_in("2 B21R, Door base", "enter")
  tab.press_in("Cabinets", "left")
  expect tab.is_disabled("Undo")
}

test "the help lists the keys" {
  tab = open_tab("/")
  tab.press("?")
  expect tab.has_text(css("dialog"), "Push left an inch")
}

test "Delete can't reach a cabinet whose wall has gone" {
  tab = open_tab("/")
  tab.press_in("2 B21R, Door base", "enter")
  tab.click("Measure")
  tab.click("Right L")
  tab.press("delete")
  tab.click("U shape")
  expect base_codes(tab).starts_with("REF36 B21R")
}
