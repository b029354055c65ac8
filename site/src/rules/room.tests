fn free_inches(room: Room, side: Side, tier: Tier) -> (Int, Int) {
  bounds = room.bounds(side, tier)
  (bounds.from / inch, bounds.to / inch)
}

const corner_room = Room {
  shape: :u,
  left_corner: Corners { base: :susan },
  right_corner: Corners { base: :blind, upper: :susan },
}

test "a corner takes its share of both walls" {
  expect Side.all.map(side => free_inches(corner_room, side, :base))
    == [(0, 72), (36, 99), (24, 108)]
  expect Side.all.map(side => free_inches(corner_room, side, :upper))
    == [(0, 96), (12, 120), (24, 108)]
}

test "a corner that the shape doesn't have takes nothing, and has no cabinet" {
  room = Room { ..corner_room, shape: :right_l }
  expect free_inches(room, :back, :base) == (0, 99)
  expect room.corner_product(:left, :base) is none
  expect room.corner_product(:right, :base)?.code() == "BBC45R"
}

test "corner cabinets that don't fit the back wall are left out" {
  var room = copy corner_room
  room.back.resize(80 * inch)
  expect free_inches(room, :back, :base) == (24, 56)
  expect room.corner_product(:left, :base) is none
}

test "a shorter wall keeps its window and its plumbing" {
  window = Opening { kind: :window, at: 800, width: 200, sill: 300, top: 600 }
  var wall = Wall { length: 1200, openings: [window], plumbing: 900 }
  wall.resize(700)
  expect (wall.openings[0].at, wall.openings[0].end()) == (500, 700)
  expect wall.plumbing == 700
}

test "every room has bounds for every row" (room: Room, side: Side, tier: Tier) {
  expect room.bounds(side, tier).length() >= 0
}
