import ./inches { figure, inch }
import ./room { Room, Wall }
import ./samples { furnished, unit }

fn described(kitchen: Kitchen) -> List<Text> {
  of(kitchen).map(top => "{top.side.name} {figure(top.x.from)} to {figure(top.x.to)}")
}

test "a range splits a countertop, and each corner is covered once" {
  expect described(samples.family_u())
    == ["left 56 to 87½", "back 0 to 152", "right 25½ to 47", "right 77 to 104"]
  expect of(samples.family_u()).map(top => top.sinks) == [0, 1, 0, 0]
}

test "an empty corner has no countertop" { expect described(furnished(Room { shape: :u })) == [] }

test "the side wall's top covers a corner that the back wall's doesn't reach" {
  kitchen = furnished(Room { shape: :right_l }, back: [unit(:door_base, 30, 0)], right: [
    unit(:door_base, 18, 27),
  ])
  expect described(kitchen) == ["back 0 to 30", "right 0 to 45"]
}

test "a filler between a refrigerator and a wall has no countertop" {
  room = Room { shape: :one_wall, back: Wall { length: 57 * inch } }
  expect described(furnished(room, back: [unit(:door_base, 18, 0), unit(:fridge, 36, 18)]))
    == ["back 0 to 18"]
}

test "in the narrowest U, the two side countertops just meet" {
  narrow = Room { shape: :u, back: Wall { length: room.shortest_wall } }
  tops = of(furnished(narrow, left: [unit(:door_base, 30, 0)], right: [unit(:door_base, 30, 78)]))
  expect tops.map(top => top.slab().in_room(narrow, top.side).x)
    == [Extent(0, 204), Extent(204, 408)]
}

test "a sliver of doorway beside a corner doesn't leave two tops overlapping" {
  back = Wall { length: 57 * inch + 1, openings: [samples.doorway(21, 36)] }
  kitchen = furnished(Room { shape: :u, back }, back: [unit(:door_base, 9, 24)], right: [
    unit(:drawer_base, 12, 24),
  ])
  expect described(kitchen) == ["back 0 to 57⅛", "right 25½ to 36"]
}
