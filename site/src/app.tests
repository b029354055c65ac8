import test_tabs { css, open_tab }
import ./helpers { dimensions, open_kitchen, sums }
import ./rules/helpers as rules_helpers { after_dishwasher }
import ./rules/samples { unit }

with test_tabs

test "the plan names each base cabinet, and dimensions each wall" {
  tab = open_tab("/")
  expect tab.texts(css("#drawing .layer-base .tag-code")).join(" ")
    == "REF36 B21R LS36 BWB15 SB33 DW24 DB18 DB21 RG30 B24"
  expect tab.texts(css("#drawing .chain text")).join(" ")
    == "20 36 21 36 36 15 33 24 18 2 24 24 2 21 30 24 3"
  expect tab.texts(css("#drawing .overall"))
    == [`Left wall 113"`, `Back wall 152"`, `Right wall 104"`]
}

test "a wall's view names and dimensions both of its rows" {
  tab = open_tab("/")
  tab.click("Right wall")
  expect tab.texts(css("#drawing .tag"))
    == ["8 · DB21", "9 · RG30", "10 · B24", "16 · WLS24", "17 · W2130L", "18 · HD30", "19 · W2730"]
  expect tab.texts(css("#drawing .chain text")).join(" ") == "24 2 21 30 27 24 2 21 30 24 3"
  expect tab.count(css("#drawing .filler")) == 3

  // These are the three drawers by the corner, and the door by the end wall.
  expect tab.count(css("#drawing .jammed")) == 4
}

test "each row is shown adding up to its wall" {
  tab = open_tab("/")
  expect tab.texts(css(".sum dd")) == [
    `21 cabinets + 36 appliances + 36 corners + 20 open = 113"`,
    `66 cabinets + 24 appliances + 60 corners + 2 fillers = 152"`,
    `45 cabinets + 30 appliances + 24 corners + 5 fillers = 104"`,
  ]
  tab.click("Upper row")
  expect tab.texts(css(".sum dd")) == [
    `66 cabinets + 24 corners + 3 fillers + 20 open = 113"`,
    `57 cabinets + 48 corners + 47 open = 152"`,
    `48 cabinets + 30 appliances + 24 corners + 2 fillers = 104"`,
  ]
}

test "a panel is in the dimensions and the totals, and its gap is marked if a cabinet would fit" {
  tab = open_kitchen(after_dishwasher([]))
  expect dimensions(tab) == "3 36 24 ¾ 80¼"
  expect sums(tab) == [`36 cabinets + 24 appliances + 3 fillers + ¾ panels + 80¼ open = 144"`]
  tight = open_kitchen(after_dishwasher([unit(:door_base, 24, 72)]))
  expect tight.texts(css("#drawing .layer-base .gap")) == [`8¼" open`, `48" open`]
}

test "a gap that a cabinet would fit is marked" {
  tab = open_tab("/")
  expect tab.texts(css("#drawing .layer-base .gap")) == [`20" open`]
  tab.click("Left wall")
  expect tab.texts(css("#drawing .gap")) == [`20" open`, `20" open`]
}

test "each screen fits a phone" {
  tab = open_tab("/")
  tab.resize(360, 740)
  for control in ["Measure", "Style", "Cabinets", "Order list"] {
    tab.click(control)
    expect not tab.overflows_horizontally(css("html"))
  }
}

test "random clicks and keys break nothing" {
  set_time_limit(180s)
  open_tab("/").run_random_steps(60)
}
