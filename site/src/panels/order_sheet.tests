// The order sheet's tables, in inches. The other order_*.tests have the rest of the sheet.
import test_tabs { css, open_tab }
import ../helpers { open_kitchen }
import ../rules/helpers as rules_helpers { after_dishwasher, along_wall, unit_at }
import ../rules/inches { inch }
import ../rules/room { Room, Wall }
import ../rules/ruler { Ruler }
import ../rules/samples { furnished, unit }
import ./order_helpers { codes, download_rows, open_order, rows, section }

with test_tabs

test "the order list has every piece of the first sample once" {
  tab = open_tab("/")
  tab.click("Order list")
  expect rows(tab, "Cabinets") == [
    `1 | B21R | Door base, hinged right | 21 × 34½ × 24" | #2`,
    `1 | LS36 | Base lazy Susan | 36 × 34½ × 24" | #3`,
    `1 | BWB15 | Trash pull-out | 15 × 34½ × 24" | #4`,
    `1 | SB33 | Sink base | 33 × 34½ × 24" | #5`,
    `1 | DB18 | Drawer base | 18 × 34½ × 24" | #7`,
    `1 | DB21 | Drawer base | 21 × 34½ × 24" | #8`,
    `1 | B24 | Door base | 24 × 34½ × 24" | #10`,
    `1 | WR3612 | Over-fridge cabinet | 36 × 12 × 24" | #11`,
    `1 | W3030 | Wall cabinet | 30 × 30 × 12" | #12`,
    `2 | WLS24 | Wall lazy Susan | 24 × 30 × 12" | #13, #16`,
    `2 | W2130L | Wall cabinet, hinged left | 21 × 30 × 12" | #14, #17`,
    `1 | WG3630 | Glass door cabinet | 36 × 30 × 12" | #15`,
    `1 | W2730 | Wall cabinet | 27 × 30 × 12" | #19`,
  ]
  expect rows(tab, "Fillers") == [
    `1 | F3 | 3" filler strip | 2 × 30" | Back wall, base row, at 126"`,
    `1 | F3 | 3" filler strip | 2 × 30" | Right wall, base row, at 24"`,
    `1 | F3 | 3" filler strip | 3 × 30" | Right wall, base row, at 101"`,
    `1 | F3 | 3" filler strip | 3 × 12" | Left wall, upper row, at 56"`,
    `1 | F3 | 3" filler strip | 2 × 30" | Right wall, upper row, at 24"`,
  ]
  expect rows(tab, "Panels and skins") == [
    `1 | SK | Finished skin | 12 × 24" | #11 left`,
    `1 | SK | Finished skin | 12 × 24" | #11 right`,
    `1 | SK | Finished skin | 30 × 12" | #12 left`,
    `1 | SK | Finished skin | 30 × 12" | #14 right`,
    `1 | SK | Finished skin | 30 × 12" | #15 left`,
    `1 | SK | Finished skin | 30 × 12" | #17 right`,
    `1 | SK | Finished skin | 30 × 12" | #19 left`,
  ]
  expect rows(tab, "Toe kick") == [
    `1 | TK96 | 96 × 4½" toe kick board | 63", 27" | Back wall, 21" to 84"; Right wall, 77" to 104"`,
    `1 | TK96 | 96 × 4½" toe kick board | 36", 26", 23" | Left wall, 56" to 92"; Right wall, 21" to 47"; Back wall, 108" to 131"`,
  ]
  expect rows(tab, "Handles") == [
    `30 | H-BAR | Bar pulls | 6 × 1½" | 2 on #2, 2 on #3, 1 on #4, 2 on #5, 3 on #7, 3 on #8, `
      + "3 on #10, 2 on #11, 2 on #12, 2 on #13, 1 on #14, 2 on #15, 2 on #16, 1 on #17, 2 on #19",
  ]
  expect rows(tab, "Countertops") == [
    `1 | CT | Countertop | 31½ × 25½" | Left wall, 56" to 87½"`,
    `1 | CT | Countertop, 1 sink cutout | 108 × 25½" | Back wall, 0" to 108"`,
    `1 | CT | Countertop | 44 × 25½" | Back wall, 108" to 152"`,
    `1 | CT | Countertop | 21½ × 25½" | Right wall, 25½" to 47"`,
    `1 | CT | Countertop | 27 × 25½" | Right wall, 77" to 104"`,
  ]
  expect codes(tab, "Appliances") == ["REF36", "DW24", "RG30", "HD30"]
  expect tab.texts(css(".total")) == ["15", "5", "7", "2", "30", `5 · 232" · 41.1 sq ft`, "4"]
  expect tab.has_text(css(".unresolved"), "Wall cabinet #19 hits the wall.")
  expect tab.count(css("figure")) == 5
}

test "the installer's tables come after the fillers, and the footnote says what's left out" {
  tab = open_tab("/")
  tab.click("Order list")
  expect tab.texts(css(".order-sheet > section h3"))[1..5]
    == ["Fillers 5", "Panels and skins 7", "Toe kick 2", "Handles 30"]
  expect tab.texts(css(".order-sheet > p.muted"))[0]
    .ends_with("Appliances bring their own handles, and refrigerator panels aren't included.")
}

test "a dishwasher's panel is listed before the skins" {
  tab = open_order(after_dishwasher([unit(:door_base, 24, 72)]))
  expect rows(tab, "Panels and skins") == [
    `1 | DWP | ¾" dishwasher panel | 34½ × 24" | #2 right`,
    `1 | SK | Finished skin | 34½ × 24" | #3 left`,
    `1 | SK | Finished skin | 34½ × 24" | #3 right`,
  ]
}

test "the handles that are ordered are the chosen ones, and as many as are drawn on cabinets" {
  tab = open_tab("/")
  tab.click("Style")
  tab.click("Knobs")
  tab.click("Order list")
  expect rows(tab, "Handles")[0].starts_with(`30 | H-KNOB | Knobs | 1¼ × 1" |`)
  expect tab.count(css("figure .wall-view .front:not(.steel) .handle")) == 30
}

test "a sink by the right corner has its cutout, on the sheet and in the download" {
  (at, size, end) = each(("25¼", "33¾", "59¼"), ("24", "32½", "58"))
  var design = furnished(Room { shape: :right_l }, back: [unit(:door_base, 18, 99)], right: [
    unit_at(:sink_base, 33, at),
  ])
  design.style.handle = :edge
  tab = open_order(design)
  expect rows(tab, "Countertops") == [
    `1 | CT | Countertop | 46 × 25½" | Back wall, 98" to 144"`,
    "1 | CT | Countertop, 1 sink cutout | {size} × 25½\" | Right wall, 25½\" to {end}\"",
  ]
  for ruler in Ruler.all {
    tab.click(ruler.label)
    tops = download_rows(tab).filter(row => row.list == "Countertops")
    expect tops.map(row => row.item) == ["Countertop", "Countertop, 1 sink cutout"]
    expect tops.map(row => row.as_shown()) == rows(tab, "Countertops")
  }
}

test "a sink on each side wall of a U has its cutout in that wall's top" {
  var design = furnished(
    Room { shape: :u },
    left: [unit(:sink_base, 33, 51)],
    back: [unit(:drawer_base, 24, 27), unit(:drawer_base, 24, 93)],
    right: [unit(:sink_base, 33, 24)],
  )
  design.style.handle = :edge
  expect rows(open_order(design), "Countertops") == [
    `1 | CT | Countertop, 1 sink cutout | 32½ × 25½" | Left wall, 50" to 82½"`,
    `1 | CT | Countertop | 52 × 25½" | Back wall, 0" to 52"`,
    `1 | CT | Countertop | 52 × 25½" | Back wall, 92" to 144"`,
    `1 | CT | Countertop, 1 sink cutout | 32½ × 25½" | Right wall, 25½" to 58"`,
  ]
}

test "a filler between a range and a wall has toe kick, but no top" {
  tab = open_order(along_wall("98", [
    unit(:drawer_base, 30, 0), unit(:sink_base, 30, 30), unit(:range, 30, 60),
  ]))
  expect rows(tab, "Fillers")
    == [`1 | F12 | 12" filler strip | 8 × 31½" | Back wall, base row, at 90"`]
  expect rows(tab, "Countertops")
    == [`1 | CT | Countertop, 1 sink cutout | 60 × 25½" | Back wall, 0" to 60"`]
  expect rows(tab, "Toe kick") == [
    `1 | TK96 | 96 × 4½" toe kick board | 60", 8" | Back wall, 0" to 60"; Back wall, 90" to 98"`,
  ]
}

test "a sliver of top between a range and a corner is listed by itself" {
  tab = open_order(
    furnished(
      Room { shape: :left_l, left: Wall { length: 120 * inch } },
      left: [unit(:drawer_base, 24, 40), unit(:range, 30, 64)],
      back: [unit(:door_base, 24, 30)],
    )
  )
  expect rows(tab, "Countertops") == [
    `1 | CT | Countertop | 25 × 25½" | Left wall, 39" to 64"`,
    `1 | CT | Countertop | ½ × 25½" | Left wall, 94" to 94½"`,
    `1 | CT | Countertop | 55 × 25½" | Back wall, 0" to 55"`,
  ]
}

test "a sorted table stays so in millimeters, and the download keeps its own order" {
  tab = open_tab("/")
  for control in ["Style", "Oak", "Knobs", "Order list"] { tab.click(control) }
  expect tab.is_visible("Oak finish, with knobs")
  tab.click(css("{section(tab, "Cabinets")} th button", text: "Code"))
  for units in ["Inches", "Millimeters"] {
    tab.click(units)
    expect codes(tab, "Cabinets").join(" ")
      == "B21R B24 BWB15 DB18 DB21 LS36 SB33 W2130L W2730 W3030 WG3630 WLS24 WR3612"
    expect download_rows(tab)[..3].map(row => row.code) == ["B21R", "LS36", "BWB15"]
  }
}

test "a long list isn't cut short, and an empty one says so" {
  tab = open_order(along_wall("480", List.filled_by(40, i => unit(:wall, 9, 2 + 11 * i))))
  expect rows(tab, "Fillers").size == 40
  expect rows(tab, "Appliances") == [] and tab.is_visible("There are none in this kitchen.")
  expect tab.count(css(".unresolved")) == 0
}

test "an empty table is one plain line under its title" {
  tab = open_kitchen(along_wall("480", []))
  tab.resize(390, 800)
  tab.click("Order list")
  expect tab.texts(css(".order-sheet > section > :not(h3)"))
    == List<Text>.filled(7, "There are none in this kitchen.")
  expect tab.bounding_boxes(css(".order-sheet > section")).all(box => box.height < 64.0)
}
