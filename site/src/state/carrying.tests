import test_tabs { BrowserTab, css, open_blank_tab, open_tab, wait }
import ../helpers { base_codes, dimensions }

with test_tabs

fn open_wide() -> BrowserTab {
  tab = open_tab("/")
  tab.resize(1400, 900)
  tab
}

// Finds a place on the first sample's floor, given in inches from its back left corner.
fn pixel_at(tab: BrowserTab, x: F64, y: F64) -> (F64, F64) {
  (drawing, floor) = (tab.bounding_box(css("#drawing")), tab.bounding_box(css("#drawing .floor")))
  scale = floor.width / 152.0
  (floor.x - drawing.x + x * scale, floor.y - drawing.y + y * scale)
}

fn point_at_floor(tab: BrowserTab, x: F64, y: F64) {
  (across, down) = pixel_at(tab, x, y)
  tab.point_at(css("#drawing"), across, down)
}

fn pick_up(tab: BrowserTab, offer: Str) {
  tab.point_at(offer, 30.0, 30.0)
  tab.pointer_down()
}

test "a cabinet that's dragged in pushes its neighbor along, as one step to undo" {
  tab = open_wide()
  pick_up(tab, "Add Door base")
  point_at_floor(tab, 12.0, 100.0)
  point_at_floor(tab, 12.0, 62.0)
  expect dimensions(tab).starts_with("2 36 18 21 36") and tab.is_disabled("Undo")
  tab.pointer_up()
  expect base_codes(tab).starts_with("REF36 B18L B21R LS36")
  tab.click("Undo")
  expect dimensions(tab).starts_with("20 36 21 36") and tab.is_disabled("Undo")
}

test "Escape, or a drop off the drawing, changes nothing" {
  tab = open_wide()
  pick_up(tab, "Add Door base")
  point_at_floor(tab, 12.0, 62.0)
  if each(true, false) { tab.press("escape") } else { tab.point_at(css("h1"), 5.0, 5.0) }
  tab.pointer_up()
  expect dimensions(tab).starts_with("20 36 21 36") and tab.is_disabled("Undo")
}

test "a cabinet can be dragged to another wall, if that has room" {
  tab = open_wide()
  point_at_floor(tab, 117.0, 12.0)
  tab.pointer_down()
  point_at_floor(tab, 140.0, 80.0)
  expect tab.texts(css(".carried")) == ["DB18: no room here"]
  point_at_floor(tab, 12.0, 102.0)
  tab.pointer_up()
  expect base_codes(tab) == "DB18 REF36 B21R LS36 BWB15 SB33 DW24 DB21 RG30 B24"
}

test "a new cabinet takes the place of the one that it's dropped on, if the row is full" {
  tab = open_wide()
  tab.click("Back wall")
  pick_up(tab, "Add Door base")
  tab.point_at("7 DB18, Drawer base", 30.0, 30.0)
  expect tab.texts(css(".carried")) == ["B18L replaces DB18"]
  tab.pointer_up()
  expect tab.is_visible("7 B18L, Door base")
}

test "a drag is called off if another tab changes the kitchen" {
  (other, tab) = (open_wide(), open_wide())
  other.click("Add Pantry")
  changed = other.stored(:local, "kitchen")
  other.click("Undo")
  point_at_floor(tab, 12.0, 46.0)
  tab.pointer_down()
  point_at_floor(tab, 12.0, 102.0)
  tab.store(:local, "kitchen", changed)
  tab.pointer_up()
  expect base_codes(tab).starts_with("U1884L REF36 B21R")
}

test "a finger drags a cabinet after resting on it" {
  tab = open_blank_tab()
  tab.add_touch_screen()
  tab.visit("/")
  (from, to) = (pixel_at(tab, 12.0, 46.0), pixel_at(tab, 12.0, 102.0))
  tab.finger_down(css("#drawing"), from.0, from.1)
  wait(1s)
  tab.finger_move(css("#drawing"), to.0, to.1)
  tab.finger_up()
  expect base_codes(tab).starts_with("B21R REF36")
}

test "a cabinet that's grabbed by its edge moves as far as the pointer does" {
  tab = open_wide()
  point_at_floor(tab, 12.0, 90.0)
  tab.pointer_down()
  point_at_floor(tab, 12.0, 97.0)
  tab.pointer_up()
  expect dimensions(tab).starts_with("13 36 7 21 36")
}

test "a drag follows the pointer on a phone, where the plan has wider margins" {
  tab = open_tab("/")
  tab.resize(390, 800)
  point_at_floor(tab, 12.0, 80.0)
  tab.pointer_down()
  point_at_floor(tab, 12.0, 95.0)
  tab.pointer_up()
  expect dimensions(tab).starts_with("5 36 15 21 36")
}
