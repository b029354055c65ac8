// What the tests of the rules share.
import random { Rng }
import ./catalog { Hand, Kind, Tier }
import ./fillers
import ./inches { inch }
import ./kitchen { Handle, Kitchen }
import ./room { Corner, Opening, OpeningKind, Room, Shape, Side, Wall, shortest_wall }
import ./row { Row, Stretch, Unit }
import ./samples { furnished }

// Returns a small kitchen whose rows are nearly full, which is where doors collide. Generated steps
// seldom get that far. Each of these is one that the page would open from a file.
pub fn crowded(seed: u32) -> Kitchen {
  var rng = random.new(seed)
  var kitchen = Kitchen(any_room(edit rng))
  kitchen.style.handle = pick(edit rng, Handle.all)
  for side in Side.all {
    for tier in Tier.all {
      filled = any_row(edit rng, kitchen.room.bounds(side, tier), tier)
      kitchen = kitchen.with_row(side, tier, filled)
    }
  }

  kitchen.with_room(with_some_ends_measured(edit rng, kitchen.room))
}

// An end that's open, or in a corner, may still have a length from when it met a wall.
fn with_some_ends_measured(edit rng: Rng, take measured: Room) -> Room {
  for side in Side.all {
    for end in Hand.all {
      most_to_spare = pick(edit rng, [1, 12, 60, 456]) * inch
      if rng.chance(0.4) {
        measured.wall(side).measure_end(end, room.shortest_end_wall + rng.below(most_to_spare + 1))
      }
    }
  }

  measured
}

// Returns a run of appliances, with a door hinged against the wall at the start of each row, so
// that its fixes push them along. Each hood is over its range, or nearly so.
pub fn appliance_run(seed: u32) -> Kitchen {
  var rng = random.new(seed), edge = 18 * inch
  var units: List<Unit> = [samples.unit(:door_base, 18, 0), samples.unit(:wall, 18, 0)]
  for _ in 0..=rng.below(4) {
    kind = pick(edit rng, [Kind.range, Kind.range, Kind.dishwasher, Kind.fridge, Kind.drawer_base])
    at = edge + pick(edit rng, [0, 0, 4, 10])
    above: Kind = match kind {
      :range => :hood
      :fridge => :over_fridge
      else => :wall
    }

    units.push(Unit { product: kind.product(24), at })
    units.push(Unit { product: above.product(24), at: at + pick(edit rng, [0, 0, 0, -7, 6, 12]) })
    edge = at + 24 * inch
  }

  // A window can keep the upper row from following.
  var measured = Room { shape: :one_wall }
  if rng.chance(0.3) {
    measured.back.openings.push(Opening { ..samples.window(0, 12), at: edge })
  }

  furnished(measured, back: units)
}

// Returns a room whose base rows are half dishwashers, with gaps of about a panel's width, or of
// about the widest filler's.
pub fn dishwasher_run(seed: u32) -> Kitchen {
  var rng = random.new(seed)
  var measured = any_room(edit rng)
  for side in Side.all {
    measured.wall(side).resize(measured.wall(side).length + 72 * inch)
  }

  var kitchen = Kitchen(measured)
  for side in Side.all {
    filled = filled_row(kitchen.room.bounds(side, :base), () => {
      other = pick(edit rng, [Kind.range, :range, :fridge, :door_base, :pantry])
      kind = if rng.chance(0.5) { Kind.dishwasher } else { other }
      (kind, pick(edit rng, [0, 0, 5, 5, 6, 7, 12, 71, 72]))
    })

    kitchen = kitchen.with_row(side, :base, filled)
  }

  kitchen
}

// Returns a crowded kitchen with longer walls, whose base rows each have a sink base at or near one
// end. At a corner, that's where one wall's top stops against the other's.
pub fn sinks_at_ends(seed: u32) -> Kitchen {
  var rng = random.new(seed), kitchen = crowded(seed), measured = copy kitchen.room
  for side in Side.all {
    measured.wall(side).resize(measured.wall(side).length + 48 * inch)
  }

  kitchen = kitchen.with_room(measured)
  for side in Side.all {
    row = kitchen.row(side, :base)
    product = Kind.sink_base.product(pick(edit rng, Kind.sink_base.sizes))
    gap = rng.below(2 * inch)
    wishes = if rng.chance(0.5) {
      [Unit { product, at: row.bounds.from + gap }] + row.units
    } else {
      row.units + [Unit { product, at: max(0, row.bounds.to - gap - product.width) }]
    }

    kitchen = kitchen.with_row(side, :base, Row.pack(row.bounds, wishes) else continue)
  }

  kitchen
}

// Returns a room whose base rows are mostly tall pieces, with a window at or beside some of their
// fillers. Each sill or top is at or near a height where some filler starts or stops.
pub fn windows_at_fillers(seed: u32) -> Kitchen {
  var rng = random.new(seed), kitchen = Kitchen(any_room(edit rng))
  for side in Side.all {
    base = filled_row(kitchen.room.bounds(side, :base), () => {
      kind = pick(edit rng, [Kind.pantry, :pantry, :fridge, :range, :dishwasher, :door_base])
      (kind, rng.below(10 * inch))
    })

    upper = any_row(edit rng, kitchen.room.bounds(side, :upper), :upper)
    kitchen = kitchen.with_row(side, :base, base).with_row(side, :upper, upper)
  }

  var measured = copy kitchen.room
  for filler in fillers.of(kitchen) {
    if rng.chance(0.3) { continue }
    edit wall = measured.wall(filler.side)
    at = pick(edit rng, [filler.x.from, filler.x.from - 6 * inch, filler.x.to]) + rng.below(3) - 1
    sill = pick(edit rng, [28, 35, 36, 42, 48, 70, 84]) * inch + rng.below(3) - 1
    wall.openings.push(Opening {
      kind: :window,
      at: at.clamp(0, wall.length - 6 * inch),
      width: 6 * inch,
      sill,
      top: sill + 6 * inch,
    })
  }

  kitchen.with_room(measured)
}

// A kitchen with just one wall, whose `length` is as a person would type it.
pub fn along_wall(
  length: Str,
  units: [Unit],
  open_ends: [Hand] = [],
  openings: [Opening] = [],
) -> Kitchen {
  back = Wall { length: inches.read(length) else panic("it's a length"), open_ends, openings }
  furnished(Room { shape: :one_wall, back }, back: units)
}

// Like `samples.unit`, but its place may have a fraction.
pub fn unit_at(kind: Kind, size: Int, at: Str) -> Unit {
  Unit { product: kind.product(size), at: inches.read(at) else panic("it's a length") }
}

// A sink base from 3 to 39 inches and a dishwasher from there to 63, and then some other units.
pub fn after_dishwasher(others: [Unit]) -> Kitchen {
  along_wall("144", [samples.unit(:sink_base, 36, 3), samples.unit(:dishwasher, 24, 39)] + others)
}

fn pick<T: Copy>(edit rng: Rng, choices: [T]) -> T { choices[rng.below(choices.size)] }

fn any_room(edit rng: Rng) -> Room {
  var measured = Room { shape: pick(edit rng, Shape.all) }
  for side in Side.all {
    edit wall = measured.wall(side)
    most_to_spare = pick(edit rng, [15, 50, 100]) * inch
    wall.resize(shortest_wall + rng.below(most_to_spare))
    for end in Hand.all { wall.set_open(end, rng.chance(0.3)) }
    if rng.chance(0.15) { wall.add_opening(pick(edit rng, OpeningKind.all)) }
  }

  for hand in Hand.all {
    for tier in Tier.all {
      measured.chosen_corner(hand, tier) = pick(edit rng, Corner.all)
    }
  }

  measured
}

// Fills a row from the left with pieces of 24 inches. `next` gives a kind, and the gap before it.
fn filled_row(bounds: Stretch, next: fn() -> (Kind, Int)) -> Row {
  var units = List<Unit>(), edge: Int = bounds.from
  loop {
    (kind, gap) = next()
    unit = Unit { product: kind.product(24), at: edge + gap }
    edge = unit.end()
    if edge > bounds.to { break }
    units.push(unit)
  }

  Row.pack(bounds, units) else panic("only what fits was added")
}

fn any_row(edit rng: Rng, bounds: Stretch, tier: Tier) -> Row {
  kinds = Kind.all.filter(kind => kind.tier == tier and kind.group != :corner)
  var units = List<Unit>(), edge: Int = bounds.from
  for _ in 0..8 {
    kind = pick(edit rng, kinds)
    size = pick(edit rng, kind.sizes)
    product = kind.product(size, hinge: pick(edit rng, Hand.all))
    widest_gap = pick(edit rng, [0, 0, 3, 9, 20]) * inch
    at = edge + rng.below(widest_gap + 1)
    if at + product.width > bounds.to { continue }
    units.push(Unit { product, at })
    edge = at + product.width
  }

  // Half of the rows grow from the right, so that both ends get their share of tight fits.
  if rng.chance(0.5) {
    units = units.reversed().map(unit => Unit { ..unit, at: bounds.from + bounds.to - unit.end() })
  }

  Row.pack(bounds, units) else panic("only what fits was added")
}
