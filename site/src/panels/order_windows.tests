// What's ordered for a gap that has a window over it.
import test_tabs { BrowserTab, css }
import ../helpers { sums }
import ../rules/helpers as rules_helpers { along_wall }
import ../rules/catalog { Kind }
import ../rules/inches { inch }
import ../rules/room { Opening }
import ../rules/samples { unit }
import ./order_helpers { open_order, rows }

with test_tabs

// Opens the sheet for a wall with a window in its first 8 inches, and a piece right after that.
fn beside_window(kind: Kind, sill: Int = 42, top: Int = 82) -> BrowserTab {
  window = Opening { ..samples.window(0, 8), sill: sill * inch, top: top * inch }
  open_order(along_wall("144", [unit(kind, kind.usual, 8)], openings: [window]))
}

test "the gap beside a pantry stays open if a filler would hide a window" {
  tab = beside_window(:pantry)
  expect rows(tab, "Fillers") == [] and tab.count(css(".wall-view .filler")) == 0
  expect tab.count(css(".wall-view .casing")) == 1
  expect sums(tab)[1] == `18 cabinets + 126 open = 144"`
  expect rows(tab, "Panels and skins") == [
    `1 | SK | Finished skin | 84 × 24" | #1 left`,
    `1 | SK | Finished skin | 84 × 24" | #1 right`,
  ]
  expect rows(tab, "Toe kick")
    == [`1 | TK96 | 96 × 4½" toe kick board | 18" | Back wall, 8" to 26"`]
}

test "the gap beside a refrigerator stays open if a filler would hide a window" {
  tab = beside_window(:fridge)
  expect rows(tab, "Fillers") == [] and rows(tab, "Toe kick") == []
  expect sums(tab)[1] == `36 appliances + 108 open = 144"`
}

test "a filler that's wholly below a window is still made" {
  tab = beside_window(:drawer_base)
  expect rows(tab, "Fillers")
    == [`1 | F12 | 12" filler strip | 8 × 30" | Back wall, base row, at 0"`]
  expect rows(tab, "Countertops") == [`1 | CT | Countertop | 33 × 25½" | Back wall, 0" to 33"`]
}

test "a pantry's filler is still made under a window that starts at its top" {
  tab = beside_window(:pantry, sill: 84, top: 94)
  expect rows(tab, "Fillers")
    == [`1 | F12 | 12" filler strip | 8 × 79½" | Back wall, base row, at 0"`]
  expect tab.count(css(".wall-view .filler")) == 1
  expect rows(tab, "Panels and skins") == [`1 | SK | Finished skin | 84 × 24" | #1 right`]
  expect rows(tab, "Toe kick")
    == [`1 | TK96 | 96 × 4½" toe kick board | 26" | Back wall, 0" to 26"`]
}

test "an over-fridge cabinet has its filler above a window that keeps the refrigerator's gap open" {
  window = Opening { ..samples.window(0, 8), top: 54 * inch }
  tab = open_order(along_wall("144", [unit(:fridge, 36, 8), unit(:over_fridge, 36, 8)], openings: [
    window,
  ]))
  expect rows(tab, "Fillers")
    == [`1 | F12 | 12" filler strip | 8 × 12" | Back wall, upper row, at 0"`]
  expect sums(tab)[1] == `36 appliances + 108 open = 144"`
  expect rows(tab, "Panels and skins") == [`1 | SK | Finished skin | 12 × 24" | #2 right`]
}

fn dishwasher_at_window(sill: Int) -> BrowserTab {
  window = Opening { ..samples.window(63, 30), sill: sill * inch }
  open_order(along_wall("144", [unit(:sink_base, 36, 3), unit(:dishwasher, 24, 39)], openings: [
    window,
  ]))
}

test "a dishwasher's panel stands under a window" {
  tab = dishwasher_at_window(42)
  expect rows(tab, "Panels and skins") == [`1 | DWP | ¾" dishwasher panel | 34½ × 24" | #2 right`]
  expect rows(tab, "Countertops")
    == [`1 | CT | Countertop, 1 sink cutout | 64¾ × 25½" | Back wall, 0" to 64¾"`]
  expect tab.count(css(".unresolved")) == 0
}

test "a low window leaves a dishwasher no room for its panel, and stops its top" {
  tab = dishwasher_at_window(30)
  expect rows(tab, "Panels and skins") == []
  expect rows(tab, "Countertops")
    == [`1 | CT | Countertop, 1 sink cutout | 63 × 25½" | Back wall, 0" to 63"`]
  expect tab.texts(css(".unresolved"))
    == ["Before you order: Dishwasher #2 has no room for its right panel."]
}
