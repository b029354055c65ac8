import ./helpers { after_dishwasher, along_wall, crowded, dishwasher_run, windows_at_fillers }
import ./inches { figure }
import ./room { Corners, Room }
import ./samples { furnished, unit }
import ./pieces
import ./fillers
import ./catalog

fn place(side: Side, x: Extent) -> Text { "{side.name} {figure(x.from)} to {figure(x.to)}" }

fn stretch_places(kitchen: Kitchen) -> List<Text> {
  stretches(kitchen).map(it => place(it.side, it.x))
}

fn length_places(board: Board) -> List<Text> { board.lengths.map(it => place(it.side, it.x)) }

fn cut_list(kitchen: Kitchen) -> List<Text> {
  boards(kitchen).map(board => board.lengths.map(cut => figure(cut.x.size())).join(" "))
}

test "the sample's five stretches come from two boards" {
  expect stretch_places(samples.family_u())
    == ["left 56 to 92", "back 21 to 84", "back 108 to 131", "right 21 to 47", "right 77 to 104"]
  expect cut_list(samples.family_u()) == ["63 27", "36 26 23"]
}

test "it runs under a pantry and a filler, but not an appliance or a panel" {
  expect cut_list(after_dishwasher([unit(:range, 30, 66)])) == ["39 2¼"]
  expect stretch_places(along_wall("144", [unit(:pantry, 24, 3), unit(:door_base, 24, 27)]))
    == ["back 0 to 51"]
}

test "a lazy Susan has toe kick on both walls, and a blind cabinet on the back one" {
  susan = furnished(Room { shape: :left_l, left_corner: Corners { base: :susan } })
  expect boards(susan).map(length_places) == [["left 72 to 87", "back 21 to 36"]]
  blind = furnished(Room { shape: :right_l, right_corner: Corners { base: :blind } })
  expect stretch_places(blind) == ["back 99 to 123"]
  expect cut_list(furnished(Room { shape: :u })) == []
}

test "two cuts share a board only if there's an eighth for the saw" {
  (length, expected) = each<(Str, List<Text>)>(("125⅞", ["48 47⅞"]), ("126", ["48", "48"]))
  expect cut_list(along_wall(length, [
    unit(:drawer_base, 24, 0), unit(:drawer_base, 24, 24), unit(:range, 30, 48),
    unit(:drawer_base, 24, 78), unit(:drawer_base, 21, 102),
  ])) == expected
}

test "a long stretch is whole boards and a remainder, if there is one" {
  (count, expected) = each<(Int, List<Text>)>(
    (4, ["back 0 to 96"]),
    (5, ["back 0 to 96", "back 96 to 120"]),
    (8, ["back 0 to 96", "back 96 to 192"]),
  )
  kitchen = along_wall("{24 * count}", List.filled_by(count, i => unit(:drawer_base, 24, 24 * i)))
  expect boards(kitchen).map(it => length_places(it).join(", ")) == expected
}

// Says of each eighth of a wall whether it has toe kick.
fn walk(kitchen: Kitchen, side: Side) -> List<Bool> {
  length: Int = kitchen.room.wall(side).length
  over = pieces.of(kitchen)
      .filter(it => it.side == side and it.body.z.from == 0)
      .filter(it => it.product.kind is not :dishwasher | :range | :fridge)
      .map(it => it.body.x)
    + fillers.of(kitchen).filter(it => it.side == side and it.tier == :base).map(it => it.x)
  var has_kick = List.filled_by(length, at => over.any(x => x.from <= at < x.to))
  for end in catalog.Hand.all {
    if kitchen.room.corner_at(side, end) is none { continue }
    cells = List.filled_by(24 * inch + 1, out => if end == :left { out } else { length - 1 - out })
    is_reached = has_kick[cells[24 * inch]]
    for out, at in cells { has_kick[at] = is_reached and out >= 21 * inch }
  }

  has_kick
}

test "each eighth that a walk finds is cut once, and no other" (seed: u32) {
  kitchen = each(crowded(seed), dishwasher_run(seed), windows_at_fillers(seed))
  cuts = boards(kitchen).flat_map(board => board.lengths)
  for side in kitchen.room.shape.sides {
    for at, has_kick in walk(kitchen, side) {
      expect cuts.count(it => it.side == side and it.x.from <= at < it.x.to)
        == if has_kick { 1 } else { 0 }
    }
  }

  // There's a joint only after a whole board.
  for cut in cuts {
    expect cut.x.size() == 96 * inch
      or not cuts.any(it => it.side == cut.side and it.x.from == cut.x.to)
  }
}

// Filling one board at a time, with each cut that still fits, comes to the same as the real way.
test "the boards are those that come of filling one at a time" (seed: u32) {
  found = boards(each(crowded(seed), dishwasher_run(seed)))
  var left =
    found.flat_map(it => it.lengths).sorted_by(it => (-it.x.size(), Int(it.side), it.x.from))
  for board in found {
    var taken = List<KickLength>(), spare = 96 * inch
    for cut in left {
      if cut.x.size() > spare { continue }
      taken.push(cut)
      spare -= cut.x.size() + 1
    }

    expect board.lengths == taken
    left.retain(cut => not taken.has(cut))
  }
}
