import ./helpers { along_wall, crowded, dishwasher_run }
import ./room { Corners, Room, Wall }
import ./samples { furnished, unit }

fn figures(kitchen: Kitchen) -> Text {
  along(kitchen, :back, :base, :millimeters).map(it => it.width.figure()).join(" ")
}

fn sum(kitchen: Kitchen) -> Text {
  totals(kitchen, :back, :base, :millimeters)
    .map(total => "{total.length.figure()} {total.use.label}")
    .join(" + ")
}

test "five cabinets of 609.6 millimeters still come to a wall of 3048" {
  kitchen = along_wall("120", List.filled_by(5, i => unit(:door_base, 24, 24 * i)))
  expect figures(kitchen) == "609 609 610 610 610" and sum(kitchen) == "3048 cabinets"
}

test "an open gap gives way before a cabinet does" {
  kitchen = along_wall("120", [unit(:door_base, 24, 0), unit(:door_base, 24, 24)])
  expect figures(kitchen) == "610 610 1828" and sum(kitchen) == "1220 cabinets + 1828 open"
}

test "a cabinet gives way if its total would be a millimeter out, though the wall adds up" {
  kitchen = along_wall("135", List.filled_by(3, i => unit(:door_base, 24, 45 * i)))
  expect figures(kitchen) == "609 534 610 533 610 533"
  expect sum(kitchen) == "1829 cabinets + 1600 open"
}

test "a filler gives way before a cabinet does, unless it's a whole strip" {
  expect figures(along_wall("73", [unit(:door_base, 36, 1), unit(:door_base, 36, 37)]))
    == "26 914 914"
  expect figures(along_wall("69", [unit(:door_base, 36, 3), unit(:door_base, 30, 39)]))
    == "76 915 762"
}

test "a filler gives way before a corner cabinet does" {
  room = Room {
    shape: :left_l,
    back: Wall { length: 73 * 8 },
    left_corner: Corners { base: :susan },
  }

  expect figures(furnished(room, back: [unit(:door_base, 36, 36)])) == "914 914 26"
}

// These are in eightieths of a millimeter.
fn off_by(millimeters: Int, eighths: Int) -> Int { (80 * millimeters - 254 * eighths).abs() }

fn nearest(eighths: Int) -> Int { (254 * eighths + 40) / 80 }

test "a row and its totals add up, with the nearest figures wherever those do" (seed: u32) {
  kitchen = each(crowded(seed), dishwasher_run(seed))
  for side in kitchen.room.shape.sides {
    for tier in Tier.all {
      wall = nearest(kitchen.room.wall(side).length)
      row = along(kitchen, side, tier, :millimeters)
      sums = totals(kitchen, side, tier, :millimeters)
      expect row.sum(it => it.width.marks) == wall and sums.sum(it => it.length.marks) == wall
      expect row.all(it => off_by(it.width.marks, it.span.width()) < 80)
      var can_be_nearest = row.sum(it => nearest(it.span.width())) == wall
      for total in sums {
        own = row.filter(it => use_of(it.span) == total.use)
        length = own.sum(it => it.span.width())
        expect total.length.marks == own.sum(it => it.width.marks)
        expect off_by(total.length.marks, length) < 80
        if off_by(own.sum(it => nearest(it.span.width())), length) >= 80 { can_be_nearest = false }
      }

      expect can_be_nearest == row.all(it => it.width.marks == nearest(it.span.width()))
    }
  }
}
