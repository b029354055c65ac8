// The order sheet in millimeters, and the choice of units.
import test_tabs { css }
import ../helpers { enter, open_kitchen, sums }
import ../rules/helpers as rules_helpers { along_wall, crowded }
import ../rules/inches { inch }
import ../rules/room { Corners, Room, Wall }
import ../rules/samples { furnished, unit }
import ./order_helpers {
  all_rows, download_rows, drawn, in_millimeters, open_order, rows, sink_and_dishwasher, total,
}

with test_tabs

test "a wall of cabinets is ordered in millimeters" {
  tab = in_millimeters(along_wall("120", [
    unit(:drawer_base, 30, 0), unit(:sink_base, 30, 30),
    unit(:drawer_base, 30, 60), unit(:drawer_base, 30, 90),
  ]))
  expect rows(tab, "Cabinets")[0] == "3 | DB30 | Drawer base | 762 × 876 × 610 mm | #1, #3, #4"
  expect rows(tab, "Toe kick") == [
    `1 | TK96 | 96 × 4½" toe kick board | 2438 mm | Back wall, 0 mm to 2438 mm`,
    `1 | TK96 | 96 × 4½" toe kick board | 610 mm | Back wall, 2438 mm to 3048 mm`,
  ]
  expect rows(tab, "Handles")[0].starts_with("11 | H-BAR | Bar pulls | 152 × 38 mm |")
  expect rows(tab, "Countertops")
    == ["1 | CT | Countertop, 1 sink cutout | 3048 × 648 mm | Back wall, 0 mm to 3048 mm"]
  expect total(tab, "Countertops") == "1 · 3048 mm · 1.97 m²"
  expect tab.texts(css(".overall")) == List<Text>.filled(3, "Back wall 3048 mm")
  expect drawn(tab, 1, ".chain text") == ["762", "762", "762", "762"]
  expect drawn(tab, 1, ".tag-code") == ["DB30", "SB30", "DB30", "DB30"]
  expect sums(tab) == ["3048 open = 3048 mm", "3048 cabinets = 3048 mm"]
}

test "a filler and a panel are cut in millimeters, and still sold in inches" {
  tab = in_millimeters(sink_and_dishwasher())
  expect rows(tab, "Fillers")
    == [`1 | F6 | 6" filler strip | 127 × 762 mm | Back wall, base row, at 0 mm`]
  expect rows(tab, "Panels and skins")
    == [`1 | DWP | ¾" dishwasher panel | 876 × 610 mm | #2 right`]
  expect rows(tab, "Countertops")
    == ["1 | CT | Countertop, 1 sink cutout | 1543 × 648 mm | Back wall, 0 mm to 1543 mm"]
  expect total(tab, "Countertops") == "1 · 1543 mm · 1.00 m²"
  expect drawn(tab, 1, ".chain text") == ["127", "762", "610", "19", "1657"]
  expect drawn(tab, 3, ".chain text") == ["3175", "127", "762", "610", "19", "1657"]
  expect drawn(tab, 1, ".layer-base .gap") == ["1657 mm open"]
  expect drawn(tab, 3, ".gap") == ["1657 mm open", "3175 mm open"]
  expect sums(tab)[1]
    == "762 cabinets + 610 appliances + 127 fillers + 19 panels + 1657 open = 3175 mm"
  expect download_rows(tab).map(row => row.as_shown()) == all_rows(tab)
}

test "a lazy Susan's toe kick and tops are given in millimeters on both of its walls" {
  tab = in_millimeters(furnished(Room {
    shape: :left_l,
    left: Wall { length: 110 * inch },
    back: Wall { length: 145 * inch },
    left_corner: Corners { base: :susan },
  }))

  expect rows(tab, "Toe kick") == [
    `1 | TK96 | 96 × 4½" toe kick board | 381 mm, 381 mm | `
      + "Left wall, 1880 mm to 2261 mm; Back wall, 533 mm to 914 mm",
  ]
  expect rows(tab, "Countertops") == [
    "1 | CT | Countertop | 292 × 648 mm | Left wall, 1854 mm to 2146 mm",
    "1 | CT | Countertop | 940 × 648 mm | Back wall, 0 mm to 940 mm",
  ]
  expect total(tab, "Countertops") == "2 · 1232 mm · 0.80 m²"
  expect drawn(tab, 1, ".chain text") == ["1880", "914", "914", "2769"]
}

test "the longest wall, left empty, has only titles and totals in millimeters" {
  tab = in_millimeters(along_wall("480", []))
  expect tab.texts(css(".overall")) == List<Text>.filled(3, "Back wall 12192 mm")
  expect sums(tab) == List<Text>.filled(2, "12192 open = 12192 mm")
  expect tab.texts(css(".order-sheet > section > *"))
    == [
      "Cabinets 0", "Fillers 0", "Panels and skins 0", "Toe kick 0", "Handles 0",
      "Countertops 0 · 0 mm · 0.00 m²", "Appliances 0",
    ].flat_map(title => [Text(title), "There are none in this kitchen."])
}

test "the drawings and the totals show the figures that add up, and not each one's nearest" {
  tab = in_millimeters(along_wall("120", [unit(:door_base, 24, 0), unit(:door_base, 24, 24)]))
  expect drawn(tab, 1, ".chain text") == ["610", "610", "1828"]
  expect drawn(tab, 1, ".layer-base .gap") == ["1828 mm open"]
  expect drawn(tab, 3, ":is(.gap, .chain) text")
    == ["1828 mm open", "3048 mm open", "3048", "610", "610", "1828"]
  expect sums(tab)[1] == "1220 cabinets + 1828 open = 3048 mm"
}

test "the units are remembered, but aren't saved with the kitchen or undone" {
  tab = open_kitchen(along_wall("125", [unit(:sink_base, 30, 5)]))
  tab.click("Add Dishwasher")
  enter(tab, "From the left end", "35")
  tab.click("Kitchen")
  tab.click("Save to a file")
  tab.click("Order list")
  expect rows(tab, "Appliances") == [`1 | DW24 | Dishwasher | 24 × 34½ × 24" | #2`]
  tab.click("Millimeters")
  expect rows(tab, "Appliances") == ["1 | DW24 | Dishwasher | 610 × 876 × 610 mm | #2"]
  tab.click("Design")
  expect tab.texts(css("#drawing .overall")) == [`Back wall 125"`]
  expect not tab.screen().contains(" mm")
  tab.click("Kitchen")
  tab.click("Save to a file")
  expect tab.downloads()[1] == tab.downloads()[0]
  tab.click("Order list")
  tab.click("Undo")
  expect rows(tab, "Appliances") == []
  sink: List<Text> = ["1 | SB30 | Sink base | 762 × 876 × 610 mm | #1"]
  expect rows(tab, "Cabinets") == sink
  tab.reload()
  tab.click("Order list")
  expect rows(tab, "Cabinets") == sink and tab.attribute("Millimeters", "aria-pressed") == "true"
}

test "units that can't be read are taken to be inches" {
  tab = open_kitchen(sink_and_dishwasher())
  tab.store(:local, "units", `"cubits"`)
  tab.reload()
  tab.click("Order list")
  expect tab.attribute("Inches", "aria-pressed") == "true"
}

test "the units change no collision or warning" {
  tab = open_order(crowded(each(1, 2, 3)))
  troubles = tab.texts(css(".unresolved"))
  tab.click("Millimeters")
  expect troubles.size == 1 and tab.texts(css(".unresolved")) == troubles
}
