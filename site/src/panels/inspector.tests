import test_tabs { css, open_tab }
import ../helpers { base_codes, dimensions, enter, sums }

with test_tabs

test "a click in the catalog fills the next gap, until there's none" {
  tab = open_tab("/")
  tab.type("Pantry width", `15"`)
  tab.click("Add Pantry")
  expect base_codes(tab).starts_with("U1584L REF36 B21R")
  expect tab.texts(css(".inspector .badge")) == ["1 · U1584L"]
    and tab.value("From the left end") == "5"
  tab.click("Add Pantry")
  expect tab.is_visible(`There's no room for 15" more on any wall.`)
  expect base_codes(tab).starts_with("U1584L REF36 B21R")
}

test "a cabinet can be made narrower, but not wider than its row allows" {
  tab = open_tab("/")
  tab.click("7 DB18, Drawer base")
  tab.click("21 inches wide")
  expect tab.is_visible(`This row has no room for one that's 21" wide.`) and tab.is_disabled("Undo")
  tab.click("15 inches wide")
  expect sums(tab)[1] == `63 cabinets + 24 appliances + 60 corners + 5 fillers = 152"`
}

test "a cabinet can be rehinged, moved, swapped and removed" {
  tab = open_tab("/")
  tab.click("2 B21R, Door base")
  tab.click("Hinge left")
  enter(tab, "From the left end", "60")
  expect tab.is_visible(`Use 36" to 56".`)
  enter(tab, "From the left end", "54 1/2")
  expect dimensions(tab).starts_with("18½ 36 21 1½ 36")
  tab.click("Swap left")
  expect base_codes(tab).starts_with("B21L REF36 LS36") and tab.is_disabled("Swap left")
  tab.click("Remove")
  expect base_codes(tab).starts_with("REF36 LS36") and not tab.is_visible("Remove")
}

test "Undo lets go of the selection, so that it can't pass to another cabinet" {
  tab = open_tab("/")
  tab.click("Add Pantry")
  expect tab.count(css(".inspector")) == 1
  tab.click("Undo")
  expect tab.count(css(".inspector")) == 0
}
