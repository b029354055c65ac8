import ./catalog { Kind }
import ./helpers { after_dishwasher, along_wall, crowded, dishwasher_run, unit_at }
import ./inches { inch }
import ./pieces { Piece }
import ./samples { unit }

test "a side has no room for its panel with under ¾ inch of filler" {
  (at, count) = each(("63", 1), ("63⅝", 1), ("63¾", 0))
  kitchen = after_dishwasher([unit_at(each(Kind.range, Kind.fridge), 30, at)])
  expect missing(kitchen).map(it => it.1) == List.filled(count, Hand.right)
  expect of(kitchen).size == 1 - count
}

test "an end wall stands in for a panel, and an open end doesn't" {
  units = [unit(:dishwasher, 24, 0), unit(:pantry, 30, 24)]
  expect missing(along_wall("60", units)) == []
  expect missing(along_wall("60", units, open_ends: [:left])).map(it => it.1) == [:left]
}

// What an eighth of an inch of a base row has in it. A `support` stands in for a panel.
type Cell = support | appliance | other | free

fn cell(kitchen: Kitchen, all: [Piece], side: Side, at: Int) -> Cell {
  wall = kitchen.room.wall(side)
  for piece in all {
    if piece.side == side and piece.tier() == :base and piece.body.x.from <= at < piece.body.x.to {
      return if piece.product.kind is :range | :fridge { :appliance } else { :support }
    }
  }

  for (end, distance) in [(Hand.left, at), (Hand.right, wall.length - 1 - at)] {
    if kitchen.room.corner_at(side, end) is not none and distance < 24 * inch { return :support }
    if distance < 0 {
      return if wall.open_ends.has(end) { :other } else { :support }
    }
  }

  is_opening = wall.openings.any(it => it.at <= at < it.end() and it.kind == :doorway)
  if is_opening { :other } else { :free }
}

// Walks away from each side of each dishwasher. Returns the panels, and the sides with no room.
fn walk(kitchen: Kitchen) -> (List<EndPanel>, List<(Spot, Hand)>) {
  all = pieces.of(kitchen)
  var panels = List<EndPanel>(), cramped = List<(Spot, Hand)>()
  for piece in all.filter(it => it.product.kind == :dishwasher) {
    (x, side) = (piece.body.x, piece.side)
    for (hand, start, place) in [
      (Hand.left, x.from - 1, Extent(x.from - 6, x.from)),
      (Hand.right, x.to, Extent(x.to, x.to + 6)),
    ] {
      var gap = 0
      while cell(kitchen, all, side, start + gap * hand.sign()) == :free { gap += 1 }
      if gap < 9 * inch and cell(kitchen, all, side, start + gap * hand.sign()) == :support {
        continue
      }

      if gap < 6 {
        cramped.push((piece.spot, hand))
      } else {
        panels.push(EndPanel { dishwasher: piece.spot, hand, side, x: place })
      }
    }
  }

  (panels, cramped)
}

test "the panels, and the sides that lack one, are those that a walk finds" (seed: u32) {
  kitchen = each(crowded(seed), dishwasher_run(seed))
  expect (of(kitchen), missing(kitchen)) == walk(kitchen)
}

test "those runs have many of both" {
  found = List.filled_by(100, seed => walk(dishwasher_run(u32(seed))))
  expect found.count(it => it.0.size > 1) > 20 and found.count(it => it.1.size > 1) > 20
}
