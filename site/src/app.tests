import test_tabs { css, open_tab }
import ./helpers { dimensions, enter, open_kitchen, sums }
import ./panels/order_helpers { all_rows }
import ./rules/helpers as rules_helpers { after_dishwasher }
import ./rules/samples { unit }

with test_tabs

test "the example in README.md runs as it's shown" {
  set_time_limit(120s)
  tab = open_tab("/")
  for control in ["Kitchen", "Start with an empty room", "One wall"] { tab.click(control) }
  enter(tab, "Back wall length", `8' 6"`)
  tab.click("Cabinets")
  for kind in ["Door base", "Sink base", "Dishwasher", "Drawer base"] { tab.click("Add {kind}") }
  expect sums(tab) == [`75 cabinets + 24 appliances + 3 fillers = 102"`]
  expect tab.texts(css(".finding strong")) == ["Door base #1 hits the wall"]
  expect tab.texts(css(".fix b")) == ["Narrower cabinet", "Other hinge"]
  tab.click(css(".summary + .fix"))
  expect tab.is_visible("No collisions")
  tab.click("Order list")
  expect all_rows(tab) == [
    `1 | B15L | Door base, hinged left | 15 × 34½ × 24" | #1`,
    `1 | SB33 | Sink base | 33 × 34½ × 24" | #2`,
    `1 | DB24 | Drawer base | 24 × 34½ × 24" | #4`,
    `1 | F3 | 3" filler strip | 3 × 30" | Back wall, base row, at 0"`,
    `1 | F3 | 3" filler strip | 3 × 30" | Back wall, base row, at 99"`,
    `1 | TK96 | 96 × 4½" toe kick board | 51", 27" | Back wall, 0" to 51"; Back wall, 75" to 102"`,
    `7 | H-BAR | Bar pulls | 6 × 1½" | 2 on #1, 2 on #2, 3 on #4`,
    `1 | CT | Countertop, 1 sink cutout | 102 × 25½" | Back wall, 0" to 102"`,
    `1 | DW24 | Dishwasher | 24 × 34½ × 24" | #3`,
  ]
}

test "the plan names each base cabinet, and dimensions each wall" {
  tab = open_tab("/")
  expect tab.texts(css("#drawing .layer-base .tag-code")).join(" ")
    == "REF36 B21R LS36 BWB15 SB33 DW24 DB18 DB21 RG30 B24"
  expect tab.texts(css("#drawing .chain text")).join(" ")
    == "20 36 21 36 36 15 33 24 18 2 24 24 2 21 30 24 3"
  expect tab.texts(css("#drawing .overall"))
    == [`Left wall 113"`, `Back wall 152"`, `Right wall 104"`]
}

test "a wall's view names and dimensions both of its rows" {
  tab = open_tab("/")
  tab.click("Right wall")
  expect tab.texts(css("#drawing .tag"))
    == ["8 · DB21", "9 · RG30", "10 · B24", "16 · WLS24", "17 · W2130L", "18 · HD30", "19 · W2730"]
  expect tab.texts(css("#drawing .chain text")).join(" ") == "24 2 21 30 27 24 2 21 30 24 3"
  expect tab.count(css("#drawing .filler")) == 3

  // These are the three drawers by the corner, and the door by the end wall.
  expect tab.count(css("#drawing .jammed")) == 4
}

test "each row is shown adding up to its wall" {
  tab = open_tab("/")
  expect tab.texts(css(".sum dd")) == [
    `21 cabinets + 36 appliances + 36 corners + 20 open = 113"`,
    `66 cabinets + 24 appliances + 60 corners + 2 fillers = 152"`,
    `45 cabinets + 30 appliances + 24 corners + 5 fillers = 104"`,
  ]
  tab.click("Upper row")
  expect tab.texts(css(".sum dd")) == [
    `66 cabinets + 24 corners + 3 fillers + 20 open = 113"`,
    `57 cabinets + 48 corners + 47 open = 152"`,
    `48 cabinets + 30 appliances + 24 corners + 2 fillers = 104"`,
  ]
}

test "a panel is in the dimensions and the totals, and its gap is marked if a cabinet would fit" {
  tab = open_kitchen(after_dishwasher([]))
  expect dimensions(tab) == "3 36 24 ¾ 80¼"
  expect sums(tab) == [`36 cabinets + 24 appliances + 3 fillers + ¾ panels + 80¼ open = 144"`]
  tight = open_kitchen(after_dishwasher([unit(:door_base, 24, 72)]))
  expect tight.texts(css("#drawing .layer-base .gap")) == [`8¼" open`, `48" open`]
}

test "a gap that a cabinet would fit is marked" {
  tab = open_tab("/")
  expect tab.texts(css("#drawing .layer-base .gap")) == [`20" open`]
  tab.click("Left wall")
  expect tab.texts(css("#drawing .gap")) == [`20" open`, `20" open`]
}

test "each screen fits a phone" {
  tab = open_tab("/")
  tab.resize(360, 740)
  for control in ["Measure", "Style", "Cabinets", "Order list"] {
    tab.click(control)
    expect not tab.overflows_horizontally(css("html"))
  }
}

test "random clicks and keys break nothing" {
  set_time_limit(180s)
  open_tab("/").run_random_steps(60)
}
