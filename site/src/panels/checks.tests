import test_tabs { BrowserTab, css, open_tab }
import ../helpers { dimensions, enter, open_kitchen }
import ../rules/helpers as rules_helpers { unit_at }
import ../rules/inches { inch }
import ../rules/room { Room, Wall }
import ../rules/samples { furnished, unit }

with test_tabs

fn first_fix() -> Text { css(".finding:first-of-type .summary + .fix") }

fn headlines(tab: BrowserTab) -> List<Text> { tab.texts(css(".finding strong")) }

test "each collision is named, measured and marked on the plan" {
  tab = open_tab("/")
  expect headlines(tab) == [
    "Drawer base #7 hits drawer base #8",
    "Drawer base #8 hits dishwasher #6",
    "Drawer base #8 hits drawer base #7",
    "Wall cabinet #19 hits the wall",
  ]

  // From the corner, the fronts are at 24¾ inches, and the three handles begin at 33½, 45¼ and 32.
  expect tab.texts(css(".finding .detail")) == [
    `It slides 8¾" of 21", into the handle.`,
    `It slides 20½" of 21", into the handle.`,
    `It slides 7¼" of 21", into the handle.`,
    "It swings 83° of 90°, into the wall.",
  ]
  expect tab.texts(css("#drawing .marker")) == ["A", "B", "C", "D"]
}

test "smaller handles clear the corner" {
  tab = open_tab("/")
  tab.click("Style")
  tab.click("Knobs")
  expect headlines(tab) == ["Drawer base #8 hits dishwasher #6", "Wall cabinet #19 hits the wall"]
}

test "a pantry's door hits a countertop's overhang" {
  tab = open_kitchen(
    furnished(Room { shape: :left_l }, left: [unit(:pantry, 18, 66, hinge: :right)], back: [
      unit(:door_base, 24, 43),
    ])
  )
  expect headlines(tab) == ["Pantry #1 hits door base #2"]
  expect tab.has_text(css(".finding .detail"), "the countertop.")
  tab.press_in("2 B24, Door base", "enter")
  enter(tab, "From the left end", "44")
  expect headlines(tab) == []
}

test "a drawer hits the whole of a chunky bar on a 9-inch cabinet" {
  var design = furnished(
    Room { shape: :left_l, left: Wall { length: 120 * inch } },
    left: [unit_at(:drawer_base, 24, "69½")],
    back: [unit_at(:door_base, 9, "44½")],
  )
  design.style.handle = :chunky
  tab = open_kitchen(design)
  expect headlines(tab) == ["Drawer base #1 hits door base #2"]
  expect tab.texts(css(".finding .detail")) == [`It slides 20¾" of 21", into the handle.`]
  tab.click("Back wall")
  expect tab.count(css("#drawing .handle[width='{7 * inch}']")) == 1
  tab.press_in("2 B9L, Door base", "enter")
  enter(tab, "From the left end", "44 3/4")
  expect tab.is_visible("No collisions")
}

test "doors that only meet when both are open are listed apart" {
  tab = open_tab("/")
  expect tab.texts(css(".crossings li")) == [
    "Door base #2 and trash pull-out #4",
    "Dishwasher #6 and drawer base #8",
    "Dishwasher #6 and range #9",
    "Drawer base #7 and drawer base #8",
    "Wall cabinet #12 and wall cabinet #14",
    "Glass door cabinet #15 and wall cabinet #17",
  ]
}

test "a fix does what it says, and leaves the sink where it was" {
  tab = open_tab("/")
  expect tab.has_text(
    first_fix(),
    `Change drawer base #7 from 18" to 15", which leaves a filler of 5".`,
  )
  tab.click(first_fix())
  expect tab.has_text(first_fix(), `Slide drawer base #8 over, for a filler of 3".`)
  expect tab.has_text(first_fix(), "clears 1 more")
  tab.click(first_fix())
  expect dimensions(tab) == "20 36 21 36 36 15 33 24 15 5 24 24 3 21 30 24 2"
  expect headlines(tab) == ["Wall cabinet #19 hits the wall"]
  tab.click(first_fix())
  expect tab.is_visible("No collisions") and tab.count(css(".jammed")) == 0
}

test "a double click applies one fix" {
  tab = open_tab("/")
  tab.double_click(first_fix())
  expect tab.is_visible("3 collisions")
}

test "it says so when only moving the sink would help" {
  tab = open_kitchen(furnished(Room { shape: :one_wall }, back: [unit(:sink_base, 30, 0)]))
  expect headlines(tab) == ["Sink base #1 hits the wall"]
  expect tab.count(css(".fix")) == 0 and tab.count(css(".no-fix")) == 1
}

test "the sample's proposals say what becomes of its range and its hood" {
  tab = open_tab("/")
  expect tab.count(css(".caution")) == 0
  expect [1, 2, 3, 4].map(n => tab.texts(css(".finding:nth-of-type({n}) .sentence"))) == [
    [`Change drawer base #7 from 18" to 15", which leaves a filler of 5".`],
    [
      `Slide drawer base #8 over, for a filler of 3". It also moves range #9. Range hood #18 ends up off center by 1".`,
      `Change drawer base #8 from 21" to 18", which leaves a filler of 5".`,
    ],
    [
      `Slide drawer base #8 over, for a filler of 2¼". It also moves range #9. Range hood #18 ends up off center by ¼".`,
      `Change drawer base #8 from 21" to 18", which leaves a filler of 5".`,
    ],
    [`Change wall cabinet #19 from 27" to 24", which leaves a filler of 3".`],
  ]
}
