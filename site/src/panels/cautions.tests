// The warnings, as the door check and the order sheet give them.
import test_tabs { BrowserTab, css, open_tab }
import ../helpers { dimensions, enter, open_kitchen }
import ../rules/helpers as rules_helpers { after_dishwasher }
import ../rules/inches { inch }
import ../rules/room { Corners, Room, Wall }
import ../rules/samples { doorway, furnished, unit, window }
import ./order_helpers { codes, download_rows }

with test_tabs

test "moving the plumbing or the window brings a warning" {
  tab = open_tab("/")
  tab.click("Measure")
  enter(tab, "Back wall drain from left", "90")
  enter(tab, "Back wall window 1 from left", "40")
  expect tab.texts(css(".caution"))
    == ["Sink base #5 isn't over the plumbing.", "Wall cabinet #14 covers part of a window."]
}

test "a hood has a warning once it's over an inch off center, or has no range" {
  tab = open_kitchen(furnished(Room { shape: :one_wall }, back: [
    unit(:range, 30, 18), unit(:hood, 30, 19),
  ]))
  expect tab.count(css(".caution")) == 0
  tab.click("Back wall")
  tab.press_in("2 HD30, Range hood", "enter")
  enter(tab, "From the left end", "19 1/8")
  expect tab.texts(css(".caution")) == ["Range hood #2 isn't centered over a range."]
  enter(tab, "From the left end", "18")
  tab.press_in("1 RG30, Range", "enter")
  tab.click("Remove")
  expect tab.texts(css(".caution")) == ["Range hood #1 isn't centered over a range."]
  tab.click("Order list")
  expect tab.has_text(css(".unresolved"), "Range hood #1 isn't centered over a range.")
}

test "a corner's countertop has a warning while it crosses a doorway, and keeps its length" {
  warning = "The back wall's countertop covers part of a doorway."
  (at, count) = each(("60", 1), ("46 5/8", 1), ("46 1/2", 0))
  left = Wall { length: 108 * inch, openings: [doorway(0, 36)] }
  tab = open_kitchen(furnished(Room { shape: :left_l, left }, back: [unit(:door_base, 24, 27)]))
  tab.click("Measure")
  enter(tab, "Left wall doorway 1 from left", at)
  expect tab.texts(css(".caution")) == List<Text>.filled(count, warning)
  tab.click("Order list")
  expect tab.texts(css(".unresolved")) == List.filled(count, "Before you order: {warning}")
  expect tab.is_visible(`52 × 25½"`)
}

test "a countertop has a warning if it's higher than a sill" {
  back = Wall { length: 144 * inch, openings: [window(54, 36)] }
  tab = open_kitchen(furnished(Room { shape: :one_wall, back }, back: [unit(:sink_base, 36, 54)]))
  tab.click("Measure")
  enter(tab, "Back wall window 1 floor to sill", "35")
  expect tab.texts(css(".caution")) == ["The back wall's countertop covers part of a window."]
  enter(tab, "Back wall window 1 floor to sill", "36")
  expect tab.count(css(".caution")) == 0
}

test "a countertop has a warning if it cuts into a range" {
  tab = open_kitchen(furnished(Room { shape: :left_l }, left: [unit(:range, 30, 53)], back: [
    unit(:door_base, 24, 31),
  ]))
  expect tab.texts(css(".caution")) == ["The back wall's countertop runs into range #1."]
  tab.press_in("1 RG30, Range", "enter")
  enter(tab, "From the left end", "52 1/2")
  expect tab.count(css(".caution")) == 0
}

test "a dishwasher has a warning while there's no room for its panel" {
  warning = "Dishwasher #2 has no room for its right panel."
  tab = open_kitchen(after_dishwasher([unit(:range, 30, 66)]))
  tab.press_in("3 RG30, Range", "enter")
  enter(tab, "From the left end", "63 3/4")
  expect tab.count(css(".caution")) == 0 and dimensions(tab) == "3 36 24 ¾ 30 50¼"
  enter(tab, "From the left end", "63 5/8")
  expect tab.texts(css(".caution")) == [warning] and dimensions(tab) == "3 36 24 ⅝ 30 50⅜"
  tab.click("Order list")
  expect tab.texts(css(".unresolved")) == ["Before you order: {warning}"]
}

fn too_short(row: Str) -> Text {
  "The back wall is too short for the corner cabinets in the {row} row, so they aren't ordered."
}

// Holds both the door check and the order sheet to these warnings, and goes back to the design.
fn expect_order(tab: BrowserTab, cabinets: [Text], cautions: [Text]) {
  expect tab.texts(css(".caution")) == cautions
  tab.click("Order list")
  expect codes(tab, "Cabinets") == cabinets
  expect tab.texts(css(".unresolved")).join("")
    == if cautions.is_empty() { "" } else { "Before you order: {cautions.join(" ")}" }
  tab.click("Design")
}

test "corner cabinets have a warning from when they're left out until they fit" {
  tab = open_kitchen(furnished(Room {
    shape: :u,
    back: Wall { length: 84 * inch },
    left_corner: Corners { base: :blind },
    right_corner: Corners { base: :susan },
  }))

  expect_order(tab, ["BBC45L", "LS36"], [])
  tab.press_in(css(".grip[id][aria-label='2 LS36, Base lazy Susan']"), "enter")
  tab.type("Base row, right corner", "Blind cabinet")
  expect_order(tab, [], [too_short("base")])
  tab.reload()
  expect_order(tab, [], [too_short("base")])
  tab.click("Measure")
  enter(tab, "Back wall length", "89 7/8")
  expect_order(tab, [], [too_short("base")])
  tab.click("Measure")
  enter(tab, "Back wall length", "90")
  expect_order(tab, ["BBC45L", "BBC45R"], [])
}

test "each row's corner cabinets have their own warning, while the room has those corners" {
  blind = Corners { base: :blind, upper: :blind }
  tab = open_kitchen(furnished(Room { shape: :u, left_corner: blind, right_corner: blind }))
  tab.click("Measure")
  enter(tab, "Back wall length", "58")
  expect_order(tab, [], [too_short("base"), too_short("upper")])
  tab.click("Measure")
  tab.click("Left L")
  expect_order(tab, ["BBC45L", "WBC30L"], [])
}

test "warnings of several kinds keep their order, and are printed but not downloaded" {
  blind = Corners { base: :blind }
  tab = open_kitchen(
    furnished(
      Room { shape: :u, back: Wall { length: 84 * inch }, left_corner: blind, right_corner: blind },
      left: [unit(:hood, 30, 10)],
      right: [unit(:dishwasher, 24, 48), unit(:range, 30, 72), unit(:wall, 30, 72)],
    )
  )
  cautions: List<Text> = [
    "Wall cabinet #4 hangs over the burners.",
    "Dishwasher #1 has no room for its right panel.",
    too_short("base"),
    "Range hood #3 isn't centered over a range.",
  ]
  expect_order(tab, ["W3030"], cautions)
  tab.click("Order list")
  expect download_rows(tab).size == 11
  expect not cautions.any(it => tab.downloads()[0].text().contains(it))
  tab.set_printing(true)
  expect tab.is_visible("Before you order: {cautions.join(" ")}")
}
