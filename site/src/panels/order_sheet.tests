import csv
import test_tabs { BrowserTab, css, open_tab }
import ../helpers { open_kitchen }
import ../rules/helpers as rules_helpers { after_dishwasher, along_wall, crowded }
import ../rules/kitchen { Kitchen }
import ../rules/room { Room, Wall }
import ../rules/samples { furnished, unit }

with test_tabs

fn rows(tab: BrowserTab, table: Int) -> List<Text> {
  cells = tab.texts(css(".order-sheet > section:nth-of-type({table}) tbody td"))
  var found = List<Text>()
  for row in cells.chunks(5) { found.push(row.join(" | ")) }
  found
}

test "the order list has every piece of the first sample once" {
  tab = open_tab("/")
  tab.click("Order list")
  expect rows(tab, 1) == [
    `1 | B21R | Door base, hinged right | 21 × 34½ × 24" | #2`,
    `1 | LS36 | Base lazy Susan | 36 × 34½ × 24" | #3`,
    `1 | BWB15 | Trash pull-out | 15 × 34½ × 24" | #4`,
    `1 | SB33 | Sink base | 33 × 34½ × 24" | #5`,
    `1 | DB18 | Drawer base | 18 × 34½ × 24" | #7`,
    `1 | DB21 | Drawer base | 21 × 34½ × 24" | #8`,
    `1 | B24 | Door base | 24 × 34½ × 24" | #10`,
    `1 | WR3612 | Over-fridge cabinet | 36 × 12 × 24" | #11`,
    `1 | W3030 | Wall cabinet | 30 × 30 × 12" | #12`,
    `2 | WLS24 | Wall lazy Susan | 24 × 30 × 12" | #13, #16`,
    `2 | W2130L | Wall cabinet, hinged left | 21 × 30 × 12" | #14, #17`,
    `1 | WG3630 | Glass door cabinet | 36 × 30 × 12" | #15`,
    `1 | W2730 | Wall cabinet | 27 × 30 × 12" | #19`,
  ]
  expect rows(tab, 2) == [
    `1 | F3 | 3" filler strip | 2 × 30" | Back wall, base row, at 126"`,
    `1 | F3 | 3" filler strip | 2 × 30" | Right wall, base row, at 24"`,
    `1 | F3 | 3" filler strip | 3 × 30" | Right wall, base row, at 101"`,
    `1 | F3 | 3" filler strip | 3 × 12" | Left wall, upper row, at 56"`,
    `1 | F3 | 3" filler strip | 2 × 30" | Right wall, upper row, at 24"`,
  ]
  expect rows(tab, 3) == [
    `1 | SK | Finished skin | 12 × 24" | #11 left`,
    `1 | SK | Finished skin | 12 × 24" | #11 right`,
    `1 | SK | Finished skin | 30 × 12" | #12 left`,
    `1 | SK | Finished skin | 30 × 12" | #14 right`,
    `1 | SK | Finished skin | 30 × 12" | #15 left`,
    `1 | SK | Finished skin | 30 × 12" | #17 right`,
    `1 | SK | Finished skin | 30 × 12" | #19 left`,
  ]
  expect rows(tab, 4) == [
    `1 | TK96 | 96 × 4½" toe kick board | 63", 27" | Back wall, 21" to 84"; Right wall, 77" to 104"`,
    `1 | TK96 | 96 × 4½" toe kick board | 36", 26", 23" | Left wall, 56" to 92"; Right wall, 21" to 47"; Back wall, 108" to 131"`,
  ]
  expect rows(tab, 5) == [
    `30 | H-BAR | Bar pulls | 6 × 1½" | 2 on #2, 2 on #3, 1 on #4, 2 on #5, 3 on #7, 3 on #8, `
      + "3 on #10, 2 on #11, 2 on #12, 2 on #13, 1 on #14, 2 on #15, 2 on #16, 1 on #17, 2 on #19",
  ]
  expect rows(tab, 6) == [
    `1 | CT | Countertop | 31½ × 25½" | Left wall, 56" to 87½"`,
    `1 | CT | Countertop, 1 sink cutout | 108 × 25½" | Back wall, 0" to 108"`,
    `1 | CT | Countertop | 44 × 25½" | Back wall, 108" to 152"`,
    `1 | CT | Countertop | 21½ × 25½" | Right wall, 25½" to 47"`,
    `1 | CT | Countertop | 27 × 25½" | Right wall, 77" to 104"`,
  ]
  expect rows(tab, 7).map(row => row.split('|').list()[1].trim())
    == ["REF36", "DW24", "RG30", "HD30"]
  expect tab.texts(css(".total")) == ["15", "5", "7", "2", "30", `5 · 232" · 41.1 sq ft`, "4"]
  expect tab.has_text(css(".unresolved"), "Wall cabinet #19 hits the wall.")
  expect tab.count(css("figure")) == 5
}

test "a dishwasher's panel is listed before the skins" {
  tab = open_kitchen(after_dishwasher([unit(:door_base, 24, 72)]))
  tab.click("Order list")
  expect rows(tab, 3) == [
    `1 | DWP | ¾" dishwasher panel | 34½ × 24" | #2 right`,
    `1 | SK | Finished skin | 34½ × 24" | #3 left`,
    `1 | SK | Finished skin | 34½ × 24" | #3 right`,
  ]
}

test "the handles that are ordered are the chosen ones, and as many as are drawn on cabinets" {
  tab = open_tab("/")
  tab.click("Style")
  tab.click("Knobs")
  tab.click("Order list")
  expect rows(tab, 5)[0].starts_with(`30 | H-KNOB | Knobs | 1¼ × 1" |`)
  expect tab.count(css("figure .wall-view .front:not(.steel) .handle")) == 30
}

test "the installer's tables come after the fillers, and the footnote says what's left out" {
  tab = open_tab("/")
  tab.click("Order list")
  expect tab.texts(css(".order-sheet > section h3"))[1..5]
    == ["Fillers 5", "Panels and skins 7", "Toe kick 2", "Handles 30"]
  expect tab.texts(css(".order-sheet > p.muted"))[0]
    .ends_with("Appliances bring their own handles, and refrigerator panels aren't included.")
}

test "the spreadsheet follows a change to the kitchen" {
  tab = open_tab("/")
  tab.click("Add Trash pull-out")
  tab.click("Order list")
  tab.click("Download CSV")
  text = tab.downloads()[0].text()
  expect text.lines().size == 1 + 13 + 5 + 8 + 3 + 1 + 6 + 4
  expect text.contains(`"Cabinets","BWB15","Trash pull-out","2","15 × 34½ × 24""","#1, #5"`)
}

test "a long list isn't cut short, and an empty one says so" {
  room = Room { shape: :one_wall, back: Wall { length: 3840 } }
  tab = open_kitchen(furnished(room, back: List.filled_by(40, i => unit(:wall, 9, 2 + 11 * i))))
  tab.click("Order list")
  expect rows(tab, 2).size == 40
  expect rows(tab, 7) == [] and tab.is_visible("There are none in this kitchen.")
  expect tab.count(css(".unresolved")) == 0
}

test "an empty table is one plain line under its title" {
  tab = open_kitchen(along_wall("480", []))
  tab.resize(390, 800)
  tab.click("Order list")
  expect tab.texts(css(".order-sheet > section > :not(h3)"))
    == List<Text>.filled(7, "There are none in this kitchen.")
  expect tab.bounding_boxes(css(".order-sheet > section")).all(box => box.height < 64.0)
}

test "the printout has its headings and drawings, and no buttons" {
  tab = open_tab("/")
  tab.click("Order list")
  expect tab.is_visible("Download CSV")
  tab.resize(720, 1000)
  tab.set_printing(true)
  expect tab.texts(css(".order-sheet > section:first-of-type th"))
    == ["Qty", "Code", "Item", "W × H × D", "Where"]
  expect tab.count(css("figure .drawing")) == 5
  expect not tab.is_visible("Download CSV") and not tab.overflows_horizontally(css("html"))
}

// Three of the longest walls, with a filler between each two of the narrowest cabinets.
fn largest() -> Kitchen {
  wall = Wall { length: 3840 }
  units = List.filled_by(42, i => unit(:door_base, 9, 30 + 10 * i))
    + List.filled_by(44, i => unit(:wall, 9, 20 + 10 * i))
  furnished(
    Room { shape: :u, left: wall, back: wall, right: wall },
    left: units,
    back: units,
    right: units,
  )
}

test "the page and the download have the same rows, and every piece" {
  set_time_limit(120s)
  design = each(crowded(1), crowded(2), crowded(3), largest())
  tab = open_kitchen(design)
  tab.click("Order list")
  tab.click("Download CSV")
  sheet = csv.rows(tab.downloads()[0].text(), ',')
  expect sheet[1..].map(row => [row[3], row[1], row[2], row[4], row[5]].join(" | "))
    == [1, 2, 3, 4, 5, 6, 7].flat_map(table => rows(tab, table))
  pieces = sheet.filter(row => row[0] is "Cabinets" | "Appliances")
  expect pieces.sum(row => row[3].to_int() else panic("it's a quantity")) == design.placed().size
}

test "the download is marked as UTF-8" {
  tab = open_tab("/")
  tab.click("Order list")
  tab.click("Download CSV")
  expect tab.downloads()[0].body.starts_with("\u{feff}")
}

test "the zoom buttons leave the back wall's dimensions in sight" {
  tab = open_tab("/")
  tab.resize(1440, 900)
  tab.click("Order list")
  buttons = tab.bounding_boxes(css("figure:nth-of-type(4) button"))
  for dimension in tab.bounding_boxes(css("figure:nth-of-type(4) .chain > g")) {
    expect not buttons.any(button => button.overlaps(dimension))
  }
}

test "no zoom button is over any drawing's frame, at any width or zoom" {
  set_time_limit(120s)
  tab = open_tab("/")
  tab.click("Order list")
  tab.click(css("figure:first-of-type [aria-label='Zoom in']"))
  for width in [320, 390, 768, 1440] {
    tab.resize(width, 900)
    buttons = tab.bounding_boxes(css("figure button"))
    frames = tab.bounding_boxes(css("figure .zoomable-frame"))
    expect (buttons.size, frames.size) == (15, 5)
    expect not frames.any(frame => buttons.any(button => button.overlaps(frame)))
  }
}
