import ./helpers { after_dishwasher, along_wall, crowded, dishwasher_run, unit_at }
import ./inches { figure, inch }
import ./room { Corners, Room, Wall }
import ./samples { furnished, unit }
import ./row
import ./seams

fn described(kitchen: Kitchen) -> List<Text> {
  of(kitchen).map(top => "{top.side.name} {figure(top.x.from)} to {figure(top.x.to)}")
}

test "a range splits a countertop, and each corner is covered once" {
  kitchen = samples.family_u()
  expect described(kitchen)
    == ["left 56 to 87½", "back 0 to 152", "right 25½ to 47", "right 77 to 104"]
  expect of(kitchen).map(top => seams.lengths(kitchen, top).sum(it => it.cutouts)) == [0, 1, 0, 0]
}

test "an empty corner has no countertop" { expect described(furnished(Room { shape: :u })) == [] }

test "the side wall's top covers a corner that the back wall's doesn't reach" {
  kitchen = furnished(Room { shape: :right_l }, back: [unit(:door_base, 30, 0)], right: [
    unit(:door_base, 18, 27),
  ])
  expect described(kitchen) == ["back 0 to 31", "right 0 to 46"]
}

test "a filler between a refrigerator and a wall has no countertop" {
  room = Room { shape: :one_wall, back: Wall { length: 57 * inch } }
  expect described(furnished(room, back: [unit(:door_base, 18, 0), unit(:fridge, 36, 18)]))
    == ["back 0 to 18"]
}

test "in the narrowest U, the two side countertops just meet" {
  narrow = Room { shape: :u, back: Wall { length: room.shortest_wall } }
  tops = of(furnished(narrow, left: [unit(:door_base, 30, 0)], right: [unit(:door_base, 30, 78)]))
  expect tops.map(top => top.slab().in_room(narrow, top.side).x)
    == [Extent(0, 204), Extent(204, 408)]
}

test "a sliver of doorway beside a corner doesn't leave two tops overlapping" {
  back = Wall { length: 57 * inch + 1, openings: [samples.doorway(21, 36)] }
  kitchen = furnished(Room { shape: :u, back }, back: [unit(:door_base, 9, 24)], right: [
    unit(:drawer_base, 12, 24),
  ])
  expect described(kitchen) == ["back 0 to 57⅛", "right 25½ to 37"]
}

test "a top covers a panel, and overhangs an open gap by an inch" {
  (others, expected) = each<(List<row.Unit>, List<Text>)>(
    ([], ["back 0 to 64¾"]),
    ([unit(:door_base, 24, 72)], ["back 0 to 64¾", "back 71 to 97"]),
    ([unit_at(:door_base, 24, "71⅞")], ["back 0 to 96⅞"]),
    ([unit(:range, 30, 66)], ["back 0 to 66"]),
  )
  expect described(after_dishwasher(others)) == expected
}

test "a top doesn't overhang a pantry, and a lazy Susan's overhangs on both walls" {
  expect described(along_wall("144", [unit(:pantry, 24, 3), unit(:door_base, 24, 27)]))
    == ["back 27 to 52"]
  expect described(furnished(Room { shape: :left_l, left_corner: Corners { base: :susan } }))
    == ["left 71 to 82½", "back 0 to 37"]
}

test "a top overhangs toward an empty corner too" {
  kitchen = furnished(Room { shape: :left_l }, left: [unit(:pantry, 18, 66, hinge: :right)], back: [
    unit(:door_base, 24, 43),
  ])
  expect described(kitchen) == ["back 42 to 68"]
}

test "an overhang stops at the wall's open end, or at a doorway" {
  (at, expected) = each(("0", "back 0 to 61¾"), ("1¼", "back 0 to 62½"), ("1¾", "back 0 to 62½"))
  units = [unit_at(:door_base, 18, at), unit(:drawer_base, 18, 18), unit(:dishwasher, 24, 36)]
  expect described(along_wall("62½", units, open_ends: [:right])) == [expected]
  back = Wall { length: 144 * inch, openings: [samples.doorway(0, 30), samples.doorway(55, 30)] }
  expect described(furnished(Room { shape: :one_wall, back }, back: [
    unit_at(:door_base, 24, "30⅜"),
  ])) == ["back 30 to 55"]
}

test "a doorway that ends just past a corner leaves no overlap, and no sliver" {
  wall = Wall { length: 144 * inch, openings: [samples.doorway(0, 25)] }
  closed = furnished(Room { shape: :left_l, back: wall }, left: [unit(:door_base, 24, 60)], back: [
    unit(:door_base, 24, 26),
  ])
  expect described(closed) == ["left 59 to 108", "back 25½ to 51"]
  blind = Room { shape: :right_l, right: wall, right_corner: Corners { base: :blind } }
  expect described(furnished(blind)) == ["back 98 to 144"]
}

// Counts the eighths of open gap that a top covers at one end, and says whether more lies beyond.
fn overhang_at(top: Countertop, row: [Span], end: Hand) -> (Int, Bool) {
  open = row.filter(span => span.content == :open)
  edge = if end == :left { top.x.from } else { top.x.to - 1 }
  var covered = 0
  while open.any(gap => gap.from <= edge - covered * end.sign() < gap.to) { covered += 1 }
  (covered, open.any(gap => gap.from <= edge + end.sign() < gap.to))
}

test "away from a corner, each top has its inch of an open gap, or else all of the gap" (
  seed: u32,
) {
  kitchen = each(crowded(seed), dishwasher_run(seed))
  for top in of(kitchen) {
    row = spans.along(kitchen, top.side, :base)
    for (end, distance) in [
      (Hand.left, top.x.from),
      (Hand.right, kitchen.room.wall(top.side).length - top.x.to),
    ] {
      if kitchen.room.corner_at(top.side, end) is not none and distance <= counter_depth {
        continue
      }

      (covered, has_more) = overhang_at(top, row, end)
      expect if has_more { covered == inch } else { covered <= inch }
    }
  }
}
