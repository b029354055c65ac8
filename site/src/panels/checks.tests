import test_tabs { BrowserTab, css, open_tab }
import ../helpers { dimensions, enter, open_kitchen }
import ../rules/helpers as rules_helpers { after_dishwasher, unit_at }
import ../rules/inches { inch }
import ../rules/room { Corners, Room, Wall }
import ../rules/samples { doorway, furnished, unit, window }
import ./order_helpers { codes }

with test_tabs

fn first_fix() -> Text { css(".finding:first-of-type .summary + .fix") }

fn headlines(tab: BrowserTab) -> List<Text> { tab.texts(css(".finding strong")) }

test "each collision is named, measured and marked on the plan" {
  tab = open_tab("/")
  expect headlines(tab) == [
    "Drawer base #7 hits drawer base #8",
    "Drawer base #8 hits dishwasher #6",
    "Drawer base #8 hits drawer base #7",
    "Wall cabinet #19 hits the wall",
  ]

  // From the corner, the fronts are at 24¾ inches, and the three handles begin at 33½, 45¼ and 32.
  expect tab.texts(css(".finding .detail")) == [
    `It slides 8¾" of 21", into the handle.`,
    `It slides 20½" of 21", into the handle.`,
    `It slides 7¼" of 21", into the handle.`,
    "It swings 83° of 90°, into the wall.",
  ]
  expect tab.texts(css("#drawing .marker")) == ["A", "B", "C", "D"]
}

test "a fix does what it says, and leaves the sink where it was" {
  tab = open_tab("/")
  expect tab.has_text(
    first_fix(),
    `Change drawer base #7 from 18" to 15", which leaves a filler of 5".`,
  )
  tab.click(first_fix())
  expect tab.has_text(first_fix(), `Slide drawer base #8 over, for a filler of 3".`)
  expect tab.has_text(first_fix(), "clears 1 more")
  tab.click(first_fix())
  expect dimensions(tab) == "20 36 21 36 36 15 33 24 15 5 24 24 3 21 30 24 2"
  expect headlines(tab) == ["Wall cabinet #19 hits the wall"]
  tab.click(first_fix())
  expect tab.is_visible("No collisions") and tab.count(css(".jammed")) == 0
}

test "a double click applies one fix" {
  tab = open_tab("/")
  tab.double_click(first_fix())
  expect tab.is_visible("3 collisions")
}

test "smaller handles clear the corner" {
  tab = open_tab("/")
  tab.click("Style")
  tab.click("Knobs")
  expect headlines(tab) == ["Drawer base #8 hits dishwasher #6", "Wall cabinet #19 hits the wall"]
}

test "it says so when only moving the sink would help" {
  tab = open_kitchen(furnished(Room { shape: :one_wall }, back: [unit(:sink_base, 30, 0)]))
  expect headlines(tab) == ["Sink base #1 hits the wall"]
  expect tab.count(css(".fix")) == 0 and tab.count(css(".no-fix")) == 1
}

test "moving the plumbing or the window brings a warning" {
  tab = open_tab("/")
  tab.click("Measure")
  enter(tab, "Back wall drain from left", "90")
  enter(tab, "Back wall window 1 from left", "40")
  expect tab.texts(css(".caution"))
    == ["Sink base #5 isn't over the plumbing.", "Wall cabinet #14 covers part of a window."]
}

test "doors that only meet when both are open are listed apart" {
  tab = open_tab("/")
  expect tab.texts(css(".crossings li")) == [
    "Door base #2 and trash pull-out #4",
    "Dishwasher #6 and drawer base #8",
    "Dishwasher #6 and range #9",
    "Drawer base #7 and drawer base #8",
    "Wall cabinet #12 and wall cabinet #14",
    "Glass door cabinet #15 and wall cabinet #17",
  ]
}

test "a hood has a warning once it's over an inch off center, or has no range" {
  tab = open_kitchen(furnished(Room { shape: :one_wall }, back: [
    unit(:range, 30, 18), unit(:hood, 30, 19),
  ]))
  expect tab.count(css(".caution")) == 0
  tab.click("Back wall")
  tab.press_in("2 HD30, Range hood", "enter")
  enter(tab, "From the left end", "19 1/8")
  expect tab.texts(css(".caution")) == ["Range hood #2 isn't centered over a range."]
  enter(tab, "From the left end", "18")
  tab.press_in("1 RG30, Range", "enter")
  tab.click("Remove")
  expect tab.texts(css(".caution")) == ["Range hood #1 isn't centered over a range."]
  tab.click("Order list")
  expect tab.has_text(css(".unresolved"), "Range hood #1 isn't centered over a range.")
}

test "the sample's proposals say what becomes of its range and its hood" {
  tab = open_tab("/")
  expect tab.count(css(".caution")) == 0
  expect [1, 2, 3, 4].map(n => tab.texts(css(".finding:nth-of-type({n}) .sentence"))) == [
    [`Change drawer base #7 from 18" to 15", which leaves a filler of 5".`],
    [
      `Slide drawer base #8 over, for a filler of 3". It also moves range #9. Range hood #18 ends up off center by 1".`,
      `Change drawer base #8 from 21" to 18", which leaves a filler of 5".`,
    ],
    [
      `Slide drawer base #8 over, for a filler of 2¼". It also moves range #9. Range hood #18 ends up off center by ¼".`,
      `Change drawer base #8 from 21" to 18", which leaves a filler of 5".`,
    ],
    [`Change wall cabinet #19 from 27" to 24", which leaves a filler of 3".`],
  ]
}

test "a corner's countertop has a warning while it crosses a doorway, and keeps its length" {
  warning = "The back wall's countertop covers part of a doorway."
  (at, count) = each(("60", 1), ("46 5/8", 1), ("46 1/2", 0))
  left = Wall { length: 108 * inch, openings: [doorway(0, 36)] }
  tab = open_kitchen(furnished(Room { shape: :left_l, left }, back: [unit(:door_base, 24, 27)]))
  tab.click("Measure")
  enter(tab, "Left wall doorway 1 from left", at)
  expect tab.texts(css(".caution")) == List<Text>.filled(count, warning)
  tab.click("Order list")
  expect tab.texts(css(".unresolved")) == List.filled(count, "Before you order: {warning}")
  expect tab.is_visible(`52 × 25½"`)
}

test "a countertop has a warning if it's higher than a sill" {
  back = Wall { length: 144 * inch, openings: [window(54, 36)] }
  tab = open_kitchen(furnished(Room { shape: :one_wall, back }, back: [unit(:sink_base, 36, 54)]))
  tab.click("Measure")
  enter(tab, "Back wall window 1 floor to sill", "35")
  expect tab.texts(css(".caution")) == ["The back wall's countertop covers part of a window."]
  enter(tab, "Back wall window 1 floor to sill", "36")
  expect tab.count(css(".caution")) == 0
}

test "a countertop has a warning if it cuts into a range" {
  tab = open_kitchen(furnished(Room { shape: :left_l }, left: [unit(:range, 30, 53)], back: [
    unit(:door_base, 24, 31),
  ]))
  expect tab.texts(css(".caution")) == ["The back wall's countertop runs into range #1."]
  tab.press_in("1 RG30, Range", "enter")
  enter(tab, "From the left end", "52 1/2")
  expect tab.count(css(".caution")) == 0
}

test "a dishwasher has a warning while there's no room for its panel" {
  warning = "Dishwasher #2 has no room for its right panel."
  tab = open_kitchen(after_dishwasher([unit(:range, 30, 66)]))
  tab.press_in("3 RG30, Range", "enter")
  enter(tab, "From the left end", "63 3/4")
  expect tab.count(css(".caution")) == 0 and dimensions(tab) == "3 36 24 ¾ 30 50¼"
  enter(tab, "From the left end", "63 5/8")
  expect tab.texts(css(".caution")) == [warning] and dimensions(tab) == "3 36 24 ⅝ 30 50⅜"
  tab.click("Order list")
  expect tab.texts(css(".unresolved")) == ["Before you order: {warning}"]
}

test "a pantry's door hits a countertop's overhang" {
  tab = open_kitchen(
    furnished(Room { shape: :left_l }, left: [unit(:pantry, 18, 66, hinge: :right)], back: [
      unit(:door_base, 24, 43),
    ])
  )
  expect headlines(tab) == ["Pantry #1 hits door base #2"]
  expect tab.has_text(css(".finding .detail"), "the countertop.")
  tab.press_in("2 B24, Door base", "enter")
  enter(tab, "From the left end", "44")
  expect headlines(tab) == []
}

fn too_short(row: Str) -> Text {
  "The back wall is too short for the corner cabinets in the {row} row, so they aren't ordered."
}

// Holds both the door check and the order sheet to these warnings, and goes back to the design.
fn expect_order(tab: BrowserTab, cabinets: [Text], cautions: [Text]) {
  expect tab.texts(css(".caution")) == cautions
  tab.click("Order list")
  expect codes(tab, "Cabinets") == cabinets
  expect tab.texts(css(".unresolved")).join("")
    == if cautions.is_empty() { "" } else { "Before you order: {cautions.join(" ")}" }
  tab.click("Design")
}

test "corner cabinets have a warning from when they're left out until they fit" {
  tab = open_kitchen(furnished(Room {
    shape: :u,
    back: Wall { length: 84 * inch },
    left_corner: Corners { base: :blind },
    right_corner: Corners { base: :susan },
  }))

  expect_order(tab, ["BBC45L", "LS36"], [])
  tab.press_in(css(".grip[id][aria-label='2 LS36, Base lazy Susan']"), "enter")
  tab.type("Base row, right corner", "Blind cabinet")
  expect_order(tab, [], [too_short("base")])
  tab.reload()
  expect_order(tab, [], [too_short("base")])
  tab.click("Measure")
  enter(tab, "Back wall length", "89 7/8")
  expect_order(tab, [], [too_short("base")])
  tab.click("Measure")
  enter(tab, "Back wall length", "90")
  expect_order(tab, ["BBC45L", "BBC45R"], [])
}

test "each row's corner cabinets have their own warning, while the room has those corners" {
  blind = Corners { base: :blind, upper: :blind }
  tab = open_kitchen(furnished(Room { shape: :u, left_corner: blind, right_corner: blind }))
  tab.click("Measure")
  enter(tab, "Back wall length", "58")
  expect_order(tab, [], [too_short("base"), too_short("upper")])
  tab.click("Measure")
  tab.click("Left L")
  expect_order(tab, ["BBC45L", "WBC30L"], [])
}

test "a drawer hits the whole of a chunky bar on a 9-inch cabinet" {
  var design = furnished(
    Room { shape: :left_l, left: Wall { length: 120 * inch } },
    left: [unit_at(:drawer_base, 24, "69½")],
    back: [unit_at(:door_base, 9, "44½")],
  )
  design.style.handle = :chunky
  tab = open_kitchen(design)
  expect headlines(tab) == ["Drawer base #1 hits door base #2"]
  expect tab.texts(css(".finding .detail")) == [`It slides 20¾" of 21", into the handle.`]
  tab.click("Back wall")
  expect tab.count(css("#drawing .handle[width='{7 * inch}']")) == 1
  tab.press_in("2 B9L, Door base", "enter")
  enter(tab, "From the left end", "44 3/4")
  expect tab.is_visible("No collisions")
}
