import ./helpers { along_wall, crowded }
import ./inches { figure }
import ./room { Room, Wall }
import ./samples { doorway, furnished, unit, window }
import ./space { Extent }
import ./warnings

fn described(landing: Landing?) -> Text {
  Landing { kitchen, slot, .. } = landing else return "no room"
  units =
    kitchen.row(slot.side, slot.tier).units.map(it => "{it.product.code()} at {figure(it.at)}")
  "{slot.side.name}: {units.join(", ")}"
}

fn with_window(units: [Unit]) -> Kitchen {
  back = Wall {
    length: 150 * inch,
    openings: [window(40, 30), doorway(120, 30)],
    plumbing: 55 * inch,
  }

  furnished(Room { shape: :one_wall, back }, back: units)
}

fn dropped(units: [Unit], kind: Kind, size: Int, middle: Int) -> Text {
  described(drop(with_window(units), kind.product(size), :back, middle * inch))
}

test "a cabinet snaps to its neighbor, and a sink to the plumbing" {
  expect dropped([unit(:range, 30, 0)], :door_base, 24, 43) == "back: RG30 at 0, B24 at 30"
  expect dropped([unit(:range, 30, 0)], :door_base, 24, 44) == "back: RG30 at 0, B24 at 32"
  expect dropped([], :sink_base, 36, 56) == "back: SB36 at 37"
}

test "a wall cabinet stops at the window, and a base cabinet at the doorway" {
  expect dropped([unit(:wall, 18, 10)], :wall, 18, 50) == "back: W1830L at 4, W1830L at 22"
  expect dropped([unit(:wall, 18, 10)], :wall, 24, 50) == "no room"
  expect dropped([], :door_base, 24, 130) == "back: B24 at 96"
}

test "a pantry or a refrigerator stops at the window, as a wall cabinet does" {
  expect dropped([], :pantry, 18, 50) == "back: U1884L at 22"
  beside_window = with_window([unit(:door_base, 30, 0)])
  expect described(add(beside_window, Kind.fridge.product(36), [:back]))
    == "back: B30 at 0, REF36 at 70"
}

test "nothing lands across an opening, or is turned away from a wall that has room" (
  kind: Kind,
  openings: List<(u8, u8, u8)>,
  neighbor_at: u8,
  middle: u8,
) {
  // A corner's cabinet comes with the room, and is never placed.
  if kind.group == :corner { return }
  var back = Wall { length: 150 * inch }
  for (at, width, sill) in openings[..min(openings.size, 3)] {
    back.openings.push(room.Opening { ..window(at % 110, 6 + width % 34), sill: Int(sill) * 2 })
  }

  neighbor = unit(if kind.tier == :base { :door_base } else { :wall }, 30, neighbor_at % 120)
  kitchen = furnished(Room { shape: :one_wall, back }, back: [neighbor])
  product = kind.product(kind.usual)
  added = add(kitchen, product, [:back])
  for outcome in [added, drop_or_replace(kitchen, product, :back, Int(middle) * 5)] {
    landing = outcome else continue
    expect not warnings.find(landing.kitchen)
      .any(it => it is :covers(spot, _) and spot == :in_row(landing.slot))
  }

  top = catalog.heights_of(kind).1
  taken = back.openings.filter(it => it.sill < top).map(it => Extent(it.at, it.end()))
    + [Extent(neighbor.at, neighbor.end())]
  for at in 0..=back.length - product.width by inch {
    expect added is not none or taken.any(it => it.overlaps(Extent(at, at + product.width)))
  }
}

test "a moved cabinet pushes its neighbor until it passes that one's middle" {
  kitchen = with_window([unit(:door_base, 24, 0), unit(:range, 30, 30)])
  slot = Slot { side: :back, tier: :base, index: 0 }
  expect described(move(kitchen, slot, :back, 32 * inch)) == "back: B24 at 20, RG30 at 44"
  expect described(move(kitchen, slot, :back, 52 * inch)) == "back: RG30 at 10, B24 at 40"
}

test "a sink, a hood and a short cabinet go where they belong" {
  kitchen = with_window([unit(:fridge, 36, 2), unit(:range, 30, 80)])
  expect described(add(kitchen, Kind.sink_base.product(30), [:back]))
    == "back: REF36 at 2, SB30 at 40, RG30 at 80"
  expect described(add(kitchen, Kind.hood.product(36), [:back])) == "back: HD36 at 77"
  expect described(add(kitchen, Kind.over_fridge.product(36), [:back])) == "back: WR3612 at 2"
}

test "an added cabinet takes a gap on another wall before it pushes" {
  kitchen = furnished(Room { shape: :left_l, back: Wall { length: 80 * inch } }, back: [
    unit(:range, 30, 37),
  ])
  product = Kind.door_base.product(24)
  expect described(add(kitchen, product, [:back, :left])) == "left: B24 at 60"
  expect described(add(kitchen, product, [:back])) == "back: B24 at 24, RG30 at 48"
}

test "a cabinet fills a gap that it just fits, as if the dishwashers had no panels there" {
  kitchen = along_wall("144", [unit(:dishwasher, 24, 0), unit(:dishwasher, 24, 48)])
  expect described(add(kitchen, Kind.door_base.product(24), [:back]))
    == "back: DW24 at 0, B24 at 24, DW24 at 48"
  expect described(add(kitchen, Kind.door_base.product(30), [:back]))
    == "back: DW24 at 0, DW24 at 48, B30 at 72"
}

test "a move never loses or repeats a cabinet" (moves: List<(u8, Side, Position)>) {
  var kitchen = furnished(
    Room { shape: :u },
    back: samples.family_u().row(:back, :upper).units
      + [unit(:range, 30, 30), unit(:pantry, 18, 70)],
  )
  codes = kitchen.placed().map(it => it.product.code()).sorted()
  for (pick, side, middle) in moves {
    :in_row(slot) = kitchen.placed()[Int(pick) % codes.size].spot else continue
    kitchen = (move(kitchen, slot, side, middle) else continue).kitchen
    expect kitchen.placed().map(it => it.product.code()).sorted() == codes
  }
}

type Rearrangement = move(Side, middle: u8) | nudge(i8) | swap(catalog.Hand)

fn inventory(kitchen: Kitchen) -> List<Text> {
  kitchen.placed().map(it => it.product.code()).sorted()
}

test "rearranging never changes what there is to order" (
  seed: u32,
  steps: List<(u8, Rearrangement)>,
) {
  var kitchen = crowded(seed)
  for (pick, step) in steps {
    slots =
      kitchen.placed().filter_map(it => if it.spot is :in_row(slot) { some(slot) } else { none })
    slot = slots.get(Int(pick) % max(1, slots.size)) else return
    next = match step {
      :move(side, middle) => if kitchen.room.shape.sides.has(side) {
        move(kitchen, slot, side, Int(middle) * 4)?.kitchen
      } else {
        none
      }
      :nudge(distance) => nudge(kitchen, slot, distance)
      :swap(toward) => swap(kitchen, slot, toward)?.kitchen
    }

    kitchen = next else continue
    expect inventory(kitchen) == inventory(crowded(seed))
  }
}

fn hood_after_nudge(units: [Unit], tier: Tier, distance: Int) -> Int? {
  moved = try nudge(with_window(units), Slot { side: :back, tier, index: 0 }, distance * inch)
  moved.row(:back, :upper).units[0].at / inch
}

test "a hood follows its range, but not across a window, and can still be moved by itself" {
  units = [unit(:range, 30, 80), unit(:hood, 30, 80)]
  expect hood_after_nudge(units, :base, -10) == 70
  expect hood_after_nudge(units, :base, -11) == 80
  expect hood_after_nudge(units, :upper, 3) == 83
  expect hood_after_nudge([unit(:range, 30, 80), unit(:hood, 30, 81)], :base, 3) == 81
}

test "a hood that's over the edge of a window follows its range off it, but no further on" {
  units = [unit(:range, 30, 69), unit(:hood, 30, 69)]
  expect hood_after_nudge(units, :base, 5) == 74
  expect hood_after_nudge(units, :base, -20) == 69
}

test "a refrigerator that's pushed takes the cabinet over it along" {
  kitchen = with_window([unit(:fridge, 30, 4), unit(:over_fridge, 30, 4)])
  landing = drop(kitchen, Kind.door_base.product(18), :back, 41 * inch)
  expect landing?.kitchen.row(:back, :upper).units[0].at == 2 * inch
}

test "a cabinet follows its own refrigerator past another" {
  kitchen = furnished(Room { shape: :one_wall }, back: [
    unit(:fridge, 36, 4), unit(:fridge, 24, 50), unit(:over_fridge, 36, 4),
  ])
  landing = move(kitchen, Slot { side: :back, tier: :base, index: 0 }, :back, 110 * inch)
  expect landing?.kitchen.row(:back, :upper).units[0].at == 92 * inch
}
