// What the page tests share.
import json
import test_tabs { BoundingBox, BrowserTab, css, open_tab }
import ./rules/kitchen { Kitchen }

pub fn sums(tab: BrowserTab) -> List<Text> { tab.texts(css(".sum dd")) }

// Reads the dimensions on the drawing, from the first wall or row to the last.
pub fn dimensions(tab: BrowserTab) -> Text { tab.texts(css("#drawing .chain text")).join(" ") }

pub fn base_codes(tab: BrowserTab) -> Text {
  tab.texts(css("#drawing .layer-base .tag-code")).join(" ")
}

pub fn enter(tab: BrowserTab, field: Str, text: Str) {
  tab.type(field, text)
  tab.press("enter")
}

pub fn open_kitchen(kitchen: Kitchen) -> BrowserTab {
  tab = open_tab("/")
  tab.store(:local, "kitchen", json.encode(kitchen))
  tab
}

pub fn is_inside(box: BoundingBox, whole: BoundingBox) -> Bool {
  whole.x <= box.x
    and box.x + box.width <= whole.x + whole.width
    and whole.y <= box.y
    and box.y + box.height <= whole.y + whole.height
}

// Measures shapes on the screen, to the nearest inch, against one that's `width` inches wide. A
// half inch always rounds down.
pub fn measured(tab: BrowserTab, selector: Str, against: Str, width: Int) -> List<Text> {
  origin = tab.bounding_box(css("#drawing {against}"))
  scale = F64(width) / origin.width
  tab.bounding_boxes(css("#drawing {selector}")).map(box => {
    (x, y) = (box.x - origin.x, box.y - origin.y)
    ends = [x, x + box.width, y, y + box.height].map(
      pixels => (pixels * scale - 0.1).round().to_int_clamped()
    )
    "x {ends[0]}-{ends[1]}, y {ends[2]}-{ends[3]}"
  })
}
