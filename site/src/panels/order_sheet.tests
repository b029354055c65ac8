import test_tabs { BrowserTab, css, open_tab, role, wait }
import ../helpers { enter, is_inside, open_kitchen, sums }
import ../rules/helpers as rules_helpers {
  after_dishwasher, along_wall, crowded, dishwasher_run, unit_at,
}
import ../rules/catalog { Kind }
import ../rules/inches { inch }
import ../rules/kitchen { Kitchen }
import ../rules/room { Corners, Opening, Room, Wall }
import ../rules/ruler { Ruler }
import ../rules/samples { furnished, unit }
import ./order_helpers {
  all_rows, codes, download_rows, in_millimeters, open_order, rows, section, total,
}

with test_tabs

test "the order list has every piece of the first sample once" {
  tab = open_tab("/")
  tab.click("Order list")
  expect rows(tab, "Cabinets") == [
    `1 | B21R | Door base, hinged right | 21 × 34½ × 24" | #2`,
    `1 | LS36 | Base lazy Susan | 36 × 34½ × 24" | #3`,
    `1 | BWB15 | Trash pull-out | 15 × 34½ × 24" | #4`,
    `1 | SB33 | Sink base | 33 × 34½ × 24" | #5`,
    `1 | DB18 | Drawer base | 18 × 34½ × 24" | #7`,
    `1 | DB21 | Drawer base | 21 × 34½ × 24" | #8`,
    `1 | B24 | Door base | 24 × 34½ × 24" | #10`,
    `1 | WR3612 | Over-fridge cabinet | 36 × 12 × 24" | #11`,
    `1 | W3030 | Wall cabinet | 30 × 30 × 12" | #12`,
    `2 | WLS24 | Wall lazy Susan | 24 × 30 × 12" | #13, #16`,
    `2 | W2130L | Wall cabinet, hinged left | 21 × 30 × 12" | #14, #17`,
    `1 | WG3630 | Glass door cabinet | 36 × 30 × 12" | #15`,
    `1 | W2730 | Wall cabinet | 27 × 30 × 12" | #19`,
  ]
  expect rows(tab, "Fillers") == [
    `1 | F3 | 3" filler strip | 2 × 30" | Back wall, base row, at 126"`,
    `1 | F3 | 3" filler strip | 2 × 30" | Right wall, base row, at 24"`,
    `1 | F3 | 3" filler strip | 3 × 30" | Right wall, base row, at 101"`,
    `1 | F3 | 3" filler strip | 3 × 12" | Left wall, upper row, at 56"`,
    `1 | F3 | 3" filler strip | 2 × 30" | Right wall, upper row, at 24"`,
  ]
  expect rows(tab, "Panels and skins") == [
    `1 | SK | Finished skin | 12 × 24" | #11 left`,
    `1 | SK | Finished skin | 12 × 24" | #11 right`,
    `1 | SK | Finished skin | 30 × 12" | #12 left`,
    `1 | SK | Finished skin | 30 × 12" | #14 right`,
    `1 | SK | Finished skin | 30 × 12" | #15 left`,
    `1 | SK | Finished skin | 30 × 12" | #17 right`,
    `1 | SK | Finished skin | 30 × 12" | #19 left`,
  ]
  expect rows(tab, "Toe kick") == [
    `1 | TK96 | 96 × 4½" toe kick board | 63", 27" | Back wall, 21" to 84"; Right wall, 77" to 104"`,
    `1 | TK96 | 96 × 4½" toe kick board | 36", 26", 23" | Left wall, 56" to 92"; Right wall, 21" to 47"; Back wall, 108" to 131"`,
  ]
  expect rows(tab, "Handles") == [
    `30 | H-BAR | Bar pulls | 6 × 1½" | 2 on #2, 2 on #3, 1 on #4, 2 on #5, 3 on #7, 3 on #8, `
      + "3 on #10, 2 on #11, 2 on #12, 2 on #13, 1 on #14, 2 on #15, 2 on #16, 1 on #17, 2 on #19",
  ]
  expect rows(tab, "Countertops") == [
    `1 | CT | Countertop | 31½ × 25½" | Left wall, 56" to 87½"`,
    `1 | CT | Countertop, 1 sink cutout | 108 × 25½" | Back wall, 0" to 108"`,
    `1 | CT | Countertop | 44 × 25½" | Back wall, 108" to 152"`,
    `1 | CT | Countertop | 21½ × 25½" | Right wall, 25½" to 47"`,
    `1 | CT | Countertop | 27 × 25½" | Right wall, 77" to 104"`,
  ]
  expect codes(tab, "Appliances") == ["REF36", "DW24", "RG30", "HD30"]
  expect tab.texts(css(".total")) == ["15", "5", "7", "2", "30", `5 · 232" · 41.1 sq ft`, "4"]
  expect tab.has_text(css(".unresolved"), "Wall cabinet #19 hits the wall.")
  expect tab.count(css("figure")) == 5
}

test "a dishwasher's panel is listed before the skins" {
  tab = open_order(after_dishwasher([unit(:door_base, 24, 72)]))
  expect rows(tab, "Panels and skins") == [
    `1 | DWP | ¾" dishwasher panel | 34½ × 24" | #2 right`,
    `1 | SK | Finished skin | 34½ × 24" | #3 left`,
    `1 | SK | Finished skin | 34½ × 24" | #3 right`,
  ]
}

test "the handles that are ordered are the chosen ones, and as many as are drawn on cabinets" {
  tab = open_tab("/")
  tab.click("Style")
  tab.click("Knobs")
  tab.click("Order list")
  expect rows(tab, "Handles")[0].starts_with(`30 | H-KNOB | Knobs | 1¼ × 1" |`)
  expect tab.count(css("figure .wall-view .front:not(.steel) .handle")) == 30
}

test "the installer's tables come after the fillers, and the footnote says what's left out" {
  tab = open_tab("/")
  tab.click("Order list")
  expect tab.texts(css(".order-sheet > section h3"))[1..5]
    == ["Fillers 5", "Panels and skins 7", "Toe kick 2", "Handles 30"]
  expect tab.texts(css(".order-sheet > p.muted"))[0]
    .ends_with("Appliances bring their own handles, and refrigerator panels aren't included.")
}

test "the spreadsheet follows a change to the kitchen" {
  tab = open_tab("/")
  tab.click("Add Trash pull-out")
  tab.click("Order list")
  tab.click("Download CSV")
  text = tab.downloads()[0].text()
  expect text.lines().size == 1 + 13 + 5 + 8 + 3 + 1 + 6 + 4
  expect text.contains(`"Cabinets","BWB15","Trash pull-out","2","15 × 34½ × 24""","#1, #5"`)
}

test "a long list isn't cut short, and an empty one says so" {
  tab = open_order(along_wall("480", List.filled_by(40, i => unit(:wall, 9, 2 + 11 * i))))
  expect rows(tab, "Fillers").size == 40
  expect rows(tab, "Appliances") == [] and tab.is_visible("There are none in this kitchen.")
  expect tab.count(css(".unresolved")) == 0
}

test "an empty table is one plain line under its title" {
  tab = open_kitchen(along_wall("480", []))
  tab.resize(390, 800)
  tab.click("Order list")
  expect tab.texts(css(".order-sheet > section > :not(h3)"))
    == List<Text>.filled(7, "There are none in this kitchen.")
  expect tab.bounding_boxes(css(".order-sheet > section")).all(box => box.height < 64.0)
}

test "the printout has its headings and drawings, and no buttons" {
  tab = open_tab("/")
  tab.click("Order list")
  expect tab.is_visible("Download CSV") and tab.is_visible(role(:group, "Units"))
  tab.resize(720, 1000)
  tab.set_printing(true)
  expect tab.texts(css("{section(tab, "Cabinets")} th"))
    == ["Qty", "Code", "Item", "W × H × D", "Where"]
  expect tab.count(css("figure .drawing")) == 5
  expect not tab.is_visible("Download CSV") and not tab.overflows_horizontally(css("html"))
  expect not tab.is_visible(role(:group, "Units"))
}

// Three of the longest walls, with a filler between each two of the narrowest cabinets.
fn largest() -> Kitchen {
  wall = Wall { length: 3840 }
  units = List.filled_by(42, i => unit(:door_base, 9, 30 + 10 * i))
    + List.filled_by(44, i => unit(:wall, 9, 20 + 10 * i))
  furnished(
    Room { shape: :u, left: wall, back: wall, right: wall },
    left: units,
    back: units,
    right: units,
  )
}

test "the page and the download have the same rows, and every piece" {
  set_time_limit(120s)
  design = each(crowded(1), crowded(2), crowded(3), largest())
  tab = open_order(design)
  tab.click(each(Ruler.inches, Ruler.millimeters).label)
  sheet = download_rows(tab)
  expect sheet.map(row => row.as_shown()) == all_rows(tab)
  pieces = sheet.filter(row => row.list is "Cabinets" | "Appliances")
  expect pieces.sum(row => row.quantity.to_int() else panic("it's a quantity"))
    == design.placed().size
}

test "the download is marked as UTF-8" {
  tab = open_tab("/")
  tab.click("Order list")
  tab.click("Download CSV")
  expect tab.downloads()[0].body.starts_with("\u{feff}")
}

test "the zoom buttons leave the back wall's dimensions in sight" {
  tab = open_tab("/")
  tab.resize(1440, 900)
  tab.click("Order list")
  buttons = tab.bounding_boxes(css("figure:nth-of-type(4) button"))
  for dimension in tab.bounding_boxes(css("figure:nth-of-type(4) .chain > g")) {
    expect not buttons.any(button => button.overlaps(dimension))
  }
}

test "no zoom button is over any drawing's frame, at any width or zoom" {
  set_time_limit(120s)
  tab = open_tab("/")
  tab.click("Order list")
  tab.click(css("figure:first-of-type [aria-label='Zoom in']"))
  for width in [320, 390, 768, 1440] {
    tab.resize(width, 900)
    buttons = tab.bounding_boxes(css("figure button"))
    frames = tab.bounding_boxes(css("figure .zoomable-frame"))
    expect (buttons.size, frames.size) == (15, 5)
    expect not frames.any(frame => buttons.any(button => button.overlaps(frame)))
  }
}

// The first two drawings are the plans of the base and the upper row, and then come the walls.
fn drawn(tab: BrowserTab, drawing: Int, selector: Str) -> List<Text> {
  tab.texts(css("figure:nth-of-type({drawing}) {selector}"))
}

fn sink_and_dishwasher() -> Kitchen {
  along_wall("125", [unit(:sink_base, 30, 5), unit(:dishwasher, 24, 35)])
}

test "a wall of cabinets is ordered in millimeters" {
  tab = in_millimeters(along_wall("120", [
    unit(:drawer_base, 30, 0), unit(:sink_base, 30, 30),
    unit(:drawer_base, 30, 60), unit(:drawer_base, 30, 90),
  ]))
  expect rows(tab, "Cabinets")[0] == "3 | DB30 | Drawer base | 762 × 876 × 610 mm | #1, #3, #4"
  expect rows(tab, "Toe kick") == [
    `1 | TK96 | 96 × 4½" toe kick board | 2438 mm | Back wall, 0 mm to 2438 mm`,
    `1 | TK96 | 96 × 4½" toe kick board | 610 mm | Back wall, 2438 mm to 3048 mm`,
  ]
  expect rows(tab, "Handles")[0].starts_with("11 | H-BAR | Bar pulls | 152 × 38 mm |")
  expect rows(tab, "Countertops")
    == ["1 | CT | Countertop, 1 sink cutout | 3048 × 648 mm | Back wall, 0 mm to 3048 mm"]
  expect total(tab, "Countertops") == "1 · 3048 mm · 1.97 m²"
  expect tab.texts(css(".overall")) == List<Text>.filled(3, "Back wall 3048 mm")
  expect drawn(tab, 1, ".chain text") == ["762", "762", "762", "762"]
  expect drawn(tab, 1, ".tag-code") == ["DB30", "SB30", "DB30", "DB30"]
  expect sums(tab) == ["3048 open = 3048 mm", "3048 cabinets = 3048 mm"]
}

test "a filler and a panel are cut in millimeters, and still sold in inches" {
  tab = in_millimeters(sink_and_dishwasher())
  expect rows(tab, "Fillers")
    == [`1 | F6 | 6" filler strip | 127 × 762 mm | Back wall, base row, at 0 mm`]
  expect rows(tab, "Panels and skins")
    == [`1 | DWP | ¾" dishwasher panel | 876 × 610 mm | #2 right`]
  expect rows(tab, "Countertops")
    == ["1 | CT | Countertop, 1 sink cutout | 1543 × 648 mm | Back wall, 0 mm to 1543 mm"]
  expect total(tab, "Countertops") == "1 · 1543 mm · 1.00 m²"
  expect drawn(tab, 1, ".chain text") == ["127", "762", "610", "19", "1657"]
  expect drawn(tab, 3, ".chain text") == ["3175", "127", "762", "610", "19", "1657"]
  expect drawn(tab, 1, ".layer-base .gap") == ["1657 mm open"]
  expect drawn(tab, 3, ".gap") == ["1657 mm open", "3175 mm open"]
  expect sums(tab)[1]
    == "762 cabinets + 610 appliances + 127 fillers + 19 panels + 1657 open = 3175 mm"
  expect download_rows(tab).map(row => row.as_shown()) == all_rows(tab)
}

test "a lazy Susan's toe kick and tops are given in millimeters on both of its walls" {
  tab = in_millimeters(furnished(Room {
    shape: :left_l,
    left: Wall { length: 110 * inch },
    back: Wall { length: 145 * inch },
    left_corner: Corners { base: :susan },
  }))

  expect rows(tab, "Toe kick") == [
    `1 | TK96 | 96 × 4½" toe kick board | 381 mm, 381 mm | `
      + "Left wall, 1880 mm to 2261 mm; Back wall, 533 mm to 914 mm",
  ]
  expect rows(tab, "Countertops") == [
    "1 | CT | Countertop | 292 × 648 mm | Left wall, 1854 mm to 2146 mm",
    "1 | CT | Countertop | 940 × 648 mm | Back wall, 0 mm to 940 mm",
  ]
  expect total(tab, "Countertops") == "2 · 1232 mm · 0.80 m²"
  expect drawn(tab, 1, ".chain text") == ["1880", "914", "914", "2769"]
}

test "the longest wall, left empty, has only titles and totals in millimeters" {
  tab = in_millimeters(along_wall("480", []))
  expect tab.texts(css(".overall")) == List<Text>.filled(3, "Back wall 12192 mm")
  expect sums(tab) == List<Text>.filled(2, "12192 open = 12192 mm")
  expect tab.texts(css(".order-sheet > section > *"))
    == [
      "Cabinets 0", "Fillers 0", "Panels and skins 0", "Toe kick 0", "Handles 0",
      "Countertops 0 · 0 mm · 0.00 m²", "Appliances 0",
    ].flat_map(title => [Text(title), "There are none in this kitchen."])
}

test "the drawings and the totals show the figures that add up, and not each one's nearest" {
  tab = in_millimeters(along_wall("120", [unit(:door_base, 24, 0), unit(:door_base, 24, 24)]))
  expect drawn(tab, 1, ".chain text") == ["610", "610", "1828"]
  expect drawn(tab, 1, ".layer-base .gap") == ["1828 mm open"]
  expect drawn(tab, 3, ":is(.gap, .chain) text")
    == ["1828 mm open", "3048 mm open", "3048", "610", "610", "1828"]
  expect sums(tab)[1] == "1220 cabinets + 1828 open = 3048 mm"
}

test "the units are remembered, but aren't saved with the kitchen or undone" {
  tab = open_kitchen(along_wall("125", [unit(:sink_base, 30, 5)]))
  tab.click("Add Dishwasher")
  enter(tab, "From the left end", "35")
  tab.click("Kitchen")
  tab.click("Save to a file")
  tab.click("Order list")
  expect rows(tab, "Appliances") == [`1 | DW24 | Dishwasher | 24 × 34½ × 24" | #2`]
  tab.click("Millimeters")
  expect rows(tab, "Appliances") == ["1 | DW24 | Dishwasher | 610 × 876 × 610 mm | #2"]
  tab.click("Design")
  expect tab.texts(css("#drawing .overall")) == [`Back wall 125"`]
  expect not tab.screen().contains(" mm")
  tab.click("Kitchen")
  tab.click("Save to a file")
  expect tab.downloads()[1] == tab.downloads()[0]
  tab.click("Order list")
  tab.click("Undo")
  expect rows(tab, "Appliances") == []
  sink: List<Text> = ["1 | SB30 | Sink base | 762 × 876 × 610 mm | #1"]
  expect rows(tab, "Cabinets") == sink
  tab.reload()
  tab.click("Order list")
  expect rows(tab, "Cabinets") == sink and tab.attribute("Millimeters", "aria-pressed") == "true"
}

test "choosing Inches again puts the totals and the whole spreadsheet back in inches" {
  tab = in_millimeters(sink_and_dishwasher())
  tab.click("Inches")
  expect sums(tab)[1] == `30 cabinets + 24 appliances + 5 fillers + ¾ panels + 65¼ open = 125"`
  tab.click("Download CSV")
  lines = [
    "\u{feff}List,Code,Item,Quantity,Size,Where",
    `"Cabinets","SB30","Sink base","1","30 × 34½ × 24""","#1"`,
    `Fillers,F6,"6"" filler strip",1,"5 × 30""","Back wall, base row, at 0"""`,
    `"Panels and skins","DWP","¾"" dishwasher panel","1","34½ × 24""","#2 right"`,
    `Toe kick,TK96,"96 × 4½"" toe kick board",1,"35""","Back wall, 0"" to 35"""`,
    `Handles,H-BAR,Bar pulls,2,"6 × 1½""",2 on #1`,
    `Countertops,CT,"Countertop, 1 sink cutout",1,"60¾ × 25½""","Back wall, 0"" to 60¾"""`,
    `"Appliances","DW24","Dishwasher","1","24 × 34½ × 24""","#2"`,
  ]
  expect tab.downloads()[0].body.utf8() == "{lines.join("\r\n")}\r\n"
}

test "the units change no collision or warning" {
  tab = open_order(crowded(each(1, 2, 3)))
  troubles = tab.texts(css(".unresolved"))
  tab.click("Millimeters")
  expect troubles.size == 1 and tab.texts(css(".unresolved")) == troubles
}

test "units that can't be read are taken to be inches" {
  tab = open_kitchen(sink_and_dishwasher())
  tab.store(:local, "units", `"cubits"`)
  tab.reload()
  tab.click("Order list")
  expect tab.attribute("Inches", "aria-pressed") == "true"
}

fn numbers_in(tab: BrowserTab, selector: Str, name: Str) -> List<F64> {
  text = tab.attribute(css(selector), name) else panic("it has that attribute")
  text.words().list().filter_map(word => word.to_float())
}

// Returns how many pixels tall a drawing's font is. Chromium rounds the text's own boxes too much.
fn font_pixels(tab: BrowserTab, svg: Str) -> F64 {
  (whole, frame) = (tab.bounding_box(css(svg)), numbers_in(tab, svg, "viewBox"))
  numbers_in(tab, svg, "font-size")[0] * min(whole.width / frame[2], whole.height / frame[3])
}

// A large room whose narrow pieces, fillers and panels need more lines of figures on every wall.
fn narrow_runs() -> Kitchen {
  wall = Wall { length: 300 * inch }
  units = [
    unit(:door_base, 9, 26), unit(:door_base, 9, 36), unit(:door_base, 12, 45),
    unit(:range, 30, 57), unit(:dishwasher, 24, 89), unit(:door_base, 9, 115),
    unit(:door_base, 9, 124), unit(:door_base, 9, 134), unit(:sink_base, 33, 170),
    unit(:wall, 9, 14), unit(:wall, 9, 24), unit(:wall, 12, 34), unit(:wall, 30, 80),
  ]
  furnished(
    Room { shape: :u, left: wall, back: wall, right: wall },
    left: units,
    back: units,
    right: units,
  )
}

test "figures are as large in millimeters, and none covers another or is cut off" {
  set_time_limit(300s)
  design = each(samples.family_u(), crowded(1), dishwasher_run(1), narrow_runs(), largest())
  width = each(390, 1440)
  tab = open_order(design)
  tab.resize(width, 900)
  drawings = List.filled_by(tab.count(css("figure")), i => "figure:nth-of-type({i + 1}) .drawing")
  in_inches = drawings.map(svg => font_pixels(tab, svg))
  tab.click("Millimeters")
  for i, svg in drawings {
    // A phone isn't wide enough for all the lines on both sides of the largest room's plans.
    share = if design == largest() and width == 390 and i < 2 { 0.78 } else { 0.999 }
    expect font_pixels(tab, svg) >= share * in_inches[i]
    size = tab.attribute(css(svg), "font-size") else panic("it has a font")
    expect tab.count(css("{svg} .chain text[font-size='{size}']"))
      == tab.count(css("{svg} .chain text"))
    whole = tab.bounding_box(css(svg))
    all = tab.bounding_boxes(css("{svg} :is(.chain, .overall, .gap) text:not(.faint *)"))
    for box in all {
      expect all.count(other => other.overlaps(box)) == 1
      expect is_inside(box, whole)
    }
  }
}

test "a gap's label stays within the gap's width in millimeters" {
  tab = in_millimeters(along_wall(each("144", "480"), [
    unit(:door_base, 12, 9), unit(:door_base, 12, 41), unit(:door_base, 12, 95),
  ]))
  gaps = tab.bounding_boxes(css("figure .gap:not(.faint *) rect"))
  labels = tab.bounding_boxes(css("figure .gap:not(.faint *) text"))
  expect labels.size == 10 and drawn(tab, 1, ".layer-base .gap")[1] == "508 mm open"
  for i, label in labels {
    expect gaps[i].x <= label.x and label.x + label.width <= gaps[i].x + gaps[i].width
  }
}

test "a narrow gap's label is no smaller in millimeters" {
  tab = open_tab("/")
  tab.click("Order list")
  label = "figure:first-of-type .layer-base .gap text"
  in_inches = numbers_in(tab, label, "font-size")[0]
  tab.click("Millimeters")
  expect tab.texts(css(label)) == ["508 mm open"]
  expect numbers_in(tab, label, "font-size")[0] >= in_inches
}

test "a sheet in millimeters fits a phone and a page, and says how it's rounded" {
  tab = open_tab("/")
  tab.click("Order list")
  expect not tab.screen().contains("within a millimeter")
  tab.click("Millimeters")
  tab.resize(390, 800)
  (units, button) = (tab.bounding_box(role(:group, "Units")), tab.bounding_box("Download CSV"))
  expect button.y < units.y + units.height and not tab.overflows_horizontally(css("html"))
  tab.resize(720, 1000)
  tab.set_printing(true)
  expect tab.is_visible("914 × 1778 × 737 mm") and tab.is_visible("Back wall, 0 mm to 2743 mm")
  expect tab.screen().contains("within a millimeter")
    and not tab.overflows_horizontally(css("html"))
}

test "a sink by the right corner has its cutout, on the sheet and in the download" {
  (at, size, end) = each(("25¼", "33¾", "59¼"), ("24", "32½", "58"))
  var design = furnished(Room { shape: :right_l }, back: [unit(:door_base, 18, 99)], right: [
    unit_at(:sink_base, 33, at),
  ])
  design.style.handle = :edge
  tab = open_order(design)
  expect rows(tab, "Countertops") == [
    `1 | CT | Countertop | 46 × 25½" | Back wall, 98" to 144"`,
    "1 | CT | Countertop, 1 sink cutout | {size} × 25½\" | Right wall, 25½\" to {end}\"",
  ]
  for ruler in Ruler.all {
    tab.click(ruler.label)
    tops = download_rows(tab).filter(row => row.list == "Countertops")
    expect tops.map(row => row.item) == ["Countertop", "Countertop, 1 sink cutout"]
    expect tops.map(row => row.as_shown()) == rows(tab, "Countertops")
  }
}

// Opens the sheet for a wall with a window in its first 8 inches, and a piece right after that.
fn beside_window(kind: Kind, sill: Int = 42, top: Int = 82) -> BrowserTab {
  window = Opening { ..samples.window(0, 8), sill: sill * inch, top: top * inch }
  open_order(along_wall("144", [unit(kind, kind.usual, 8)], openings: [window]))
}

test "the gap beside a pantry stays open if a filler would hide a window" {
  tab = beside_window(:pantry)
  expect rows(tab, "Fillers") == [] and tab.count(css(".wall-view .filler")) == 0
  expect tab.count(css(".wall-view .casing")) == 1
  expect sums(tab)[1] == `18 cabinets + 126 open = 144"`
  expect rows(tab, "Panels and skins") == [
    `1 | SK | Finished skin | 84 × 24" | #1 left`,
    `1 | SK | Finished skin | 84 × 24" | #1 right`,
  ]
  expect rows(tab, "Toe kick")
    == [`1 | TK96 | 96 × 4½" toe kick board | 18" | Back wall, 8" to 26"`]
}

test "the gap beside a refrigerator stays open if a filler would hide a window" {
  tab = beside_window(:fridge)
  expect rows(tab, "Fillers") == [] and rows(tab, "Toe kick") == []
  expect sums(tab)[1] == `36 appliances + 108 open = 144"`
}

test "a filler that's wholly below a window is still made" {
  tab = beside_window(:drawer_base)
  expect rows(tab, "Fillers")
    == [`1 | F12 | 12" filler strip | 8 × 30" | Back wall, base row, at 0"`]
  expect rows(tab, "Countertops") == [`1 | CT | Countertop | 33 × 25½" | Back wall, 0" to 33"`]
}

test "a pantry's filler is still made under a window that starts at its top" {
  tab = beside_window(:pantry, sill: 84, top: 94)
  expect rows(tab, "Fillers")
    == [`1 | F12 | 12" filler strip | 8 × 79½" | Back wall, base row, at 0"`]
  expect tab.count(css(".wall-view .filler")) == 1
  expect rows(tab, "Panels and skins") == [`1 | SK | Finished skin | 84 × 24" | #1 right`]
  expect rows(tab, "Toe kick")
    == [`1 | TK96 | 96 × 4½" toe kick board | 26" | Back wall, 0" to 26"`]
}

// Returns where each drawing and each of its figures would be on paper, from its frame's corner.
fn as_printed(tab: BrowserTab) -> List<Text> {
  tab.set_printing(true)
  var found = List<Text>()
  for i, frame in tab.bounding_boxes(css("figure .zoomable-frame")) {
    for box in tab.bounding_boxes(
      css("figure:nth-of-type({i + 1}) :is(.drawing, .chain text, .overall text)")
    ) {
      (x, y) = (box.x - frame.x, box.y - frame.y)
      expect x > -0.5 and x + box.width < frame.width + 0.5
      expect y > -0.5 and y + box.height < frame.height + 0.5
      found.push([x, y, box.width, box.height].map(it => it.to_fixed(1)).join(" "))
    }
  }

  tab.set_printing(false)
  found
}

// Returns how many times wider than its frame a drawing is on the screen.
fn zoom_of(tab: BrowserTab, figure: Str) -> F64 {
  wait(1s)
  (
    tab.bounding_box(css("{figure} .drawing")).width
      / tab.bounding_box(css("{figure} .zoomable-frame")).width
  ).round()
}

test "drawings that are zoomed and dragged print whole, and stay zoomed on the screen" {
  tab = open_tab("/")
  tab.resize(1200, 900)
  tab.click("Order list")
  whole = as_printed(tab)
  (plan, wall) = ("figure:nth-of-type(1)", "figure:nth-of-type(4)")
  for figure in [plan, wall, wall] { tab.click(css("{figure} [aria-label='Zoom in']")) }
  wait(1s)
  middle = tab.bounding_box(css("{wall} .drawing")).x
  tab.point_at(css("{wall} .zoomable-frame"), 600.0, 200.0)
  tab.pointer_down()
  tab.point_at(css("{wall} .zoomable-frame"), 200.0, 200.0)
  tab.pointer_up()
  expect tab.bounding_box(css("{wall} .drawing")).x < middle - 300.0
  expect whole.size > 50 and as_printed(tab) == whole
  expect (zoom_of(tab, plan), zoom_of(tab, wall)) == (2.0, 4.0)
}

type Gesture = button | keys | double_click

test "every drawing prints as it does unzoomed, however it was zoomed and on any screen" {
  set_time_limit(120s)
  (gesture, width, ruler) = each<(Gesture, Int, Ruler)>(
    (:button, 390, :millimeters),
    (:keys, 720, :inches),
    (:double_click, 1440, :millimeters),
  )
  tab = open_tab("/")
  tab.resize(width, 900)
  tab.click("Order list")
  tab.click(ruler.label)
  whole = as_printed(tab)
  for number in 1..=tab.count(css("figure")) {
    figure = "figure:nth-of-type({number})"
    frame = css("{figure} .zoomable-frame")
    match gesture {
      :button => tab.click(css("{figure} [aria-label='Zoom in']"))
      :keys => for key in ["+", "+", "+", "right", "down"] { tab.press_in(frame, key) }
      :double_click => {
        tab.point_at(frame, 40.0, 40.0)
        tab.double_click(frame)
      }
    }

    // It doesn't wait for the zoom to finish gliding.
    expect as_printed(tab) == whole
    expect zoom_of(tab, figure) > 1.0
  }
}
