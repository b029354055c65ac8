import ./helpers { crowded, dishwasher_run, windows_at_fillers }
import ./inches { figure }
import ./pieces { Piece }
import ./room { Room, Wall }
import ./samples { furnished, unit }

test "a filler is as tall as its shorter neighbor, and comes from the narrowest stock that will do" {
  kitchen = furnished(Room { shape: :one_wall, back: Wall { length: 86 * inch + 1 } }, back: [
    unit(:pantry, 18, 2), unit(:fridge, 30, 20), unit(:door_base, 30, 53),
    unit(:over_fridge, 30, 20), unit(:wall, 24, 56),
  ])
  expect of(kitchen)
      .map(it => "{figure(it.x.size())} by {figure(it.z.size())} from {figure(it.stock_width())}")
    == [
      "2 by 79½ from 3", "3 by 30 from 3", "3⅛ by 30 from 6", "6 by 12 from 6", "6⅛ by 30 from 12",
    ]
}

// What an eighth of an inch of a row has in it. A strip is fixed to an anchor, and may close
// against a stop.
type Cell = anchor | stop | other | free

fn cell(kitchen: Kitchen, on_wall: [Piece], side: Side, tier: Tier, at: Int) -> Cell {
  wall = kitchen.room.wall(side)
  here = on_wall.filter(it => it.body.x.from <= at < it.body.x.to)
  if here.any(it => it.tier() == tier and it.product.kind != :hood) { return :anchor }
  if here.any(it => it.product.kind is :pantry | :fridge) { return :stop }
  for (end, distance) in [(catalog.Hand.left, at), (catalog.Hand.right, wall.length - 1 - at)] {
    if kitchen.room.corner_at(side, end) is not none and distance < tier.depth { return :stop }
    if distance < 0 {
      return if wall.open_ends.has(end) { :other } else { :stop }
    }
  }

  is_opening =
    wall.openings.any(it => it.at <= at < it.end() and it.sill < tier.top and tier.bottom < it.top)
  if is_opening or here.any(it => it.tier() == tier) { :other } else { :free }
}

// A dishwasher's panel takes ¾ inch from a filler that has a range or a refrigerator across it.
fn less_panel(gap: Extent, in_row: [Piece]) -> Extent {
  left = in_row.first_where(it => it.body.x.to == gap.from)?.product.kind
  right = in_row.first_where(it => it.body.x.from == gap.to)?.product.kind
  match (left, right) {
    (some(:dishwasher), some(:range | :fridge)) if gap.size() >= 6 => Extent(gap.from + 6, gap.to)
    (some(:range | :fridge), some(:dishwasher)) if gap.size() >= 6 => Extent(gap.from, gap.to - 6)
    else => gap
  }
}

// A strip goes up as far as both of its sides do, and a wall goes all the way.
fn hides_window(wall: Wall, in_row: [Piece], tier: Tier, gap: Extent) -> Bool {
  tops = [gap.from - 1, gap.to]
    .filter(at => 0 <= at < wall.length)
    .map(
      at => in_row.first_where(it => it.body.x.from <= at < it.body.x.to)?.body.z.to else tier.top
    )
  wall.openings.any(
    it => it.at < gap.to
      and gap.from < it.end()
      and tier.bottom < it.top
      and tops.all(top => it.sill < top)
  )
}

fn walk(kitchen: Kitchen, on_wall: [Piece], side: Side, tier: Tier) -> List<Extent> {
  var gaps = List<Extent>(), last = Cell.other, from = -1
  for at in -1..=kitchen.room.wall(side).length {
    next = cell(kitchen, on_wall, side, tier, at)
    if next == :free { continue }
    if 0 < at - from < 9 * inch and [last, next].has(:anchor) and not [last, next].has(:other) {
      gaps.push(Extent(from, at))
    }

    (last, from) = (next, at + 1)
  }

  in_row = on_wall.filter(it => it.tier() == tier)
  gaps.filter(gap => not hides_window(kitchen.room.wall(side), in_row, tier, gap))
}

test "the fillers are those that a walk along the wall finds" (seed: u32) {
  kitchen = each(crowded(seed), dishwasher_run(seed), windows_at_fillers(seed))
  for side in Side.all {
    on_wall = pieces.of(kitchen).filter(it => it.side == side)
    for tier in Tier.all {
      var expected = walk(kitchen, on_wall, side, tier)
        .map(gap => less_panel(gap, on_wall.filter(it => it.tier() == tier)))
        .filter(gap => gap.size() > 0)

      // What's wholly below a piece can't fill a gap beside it.
      for piece in on_wall.filter(it => it.tier() == tier and it.body.z.from > tier.bottom) {
        level = on_wall.filter(it => it.body.z.to > piece.body.z.from)
        for gap in walk(kitchen, level, side, tier) {
          if gap.gap_to(piece.body.x) == 0 {
            expected = expected.filter(it => not it.overlaps(gap)) + [gap]
          }
        }
      }

      expect of(kitchen).filter(it => it.side == side and it.tier == tier).map(it => it.x)
        == expected.sorted_by(gap => gap.from)
    }
  }
}

test "a cabinet that's narrower than the refrigerator under it has a filler on each side" {
  kitchen = furnished(Room { shape: :one_wall }, back: [
    unit(:pantry, 18, 10), unit(:fridge, 36, 28),
    unit(:over_fridge, 30, 31), unit(:wall, 18, 65),
  ])
  expect of(kitchen)
      .map(it => "{figure(it.x.size())} by {figure(it.z.size())} at {figure(it.x.from)}")
    == ["3 by 12 at 28", "4 by 12 at 61"]
}
