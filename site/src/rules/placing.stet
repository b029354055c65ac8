// Decides where a cabinet lands when it's dropped, or added without saying where.
import ./catalog { Kind, Product, Tier }
import ./following
import ./inches { inch }
import ./kitchen { Kitchen, Slot }
import ./obstacles
import ./room { Room, Side }
import ./row { Position, Stretch, Unit, longest_wall }
import ./space { Extent }
import ./spans

const snap_distance = inch + 4
const grid = 4

// The kitchen with a unit added or moved, and where that unit now is.
pub data Landing { kitchen: Kitchen, slot: Slot, replaced: Product? = none }

// Drops a product with its middle near a point on a wall. It pushes its neighbors along, but not
// past a window or a doorway that it couldn't pass itself. Returns none if there's no room.
pub fn drop(kitchen: Kitchen, product: Product, side: Side, middle: Int) -> Landing? {
  // A corner's cabinet is chosen with the room, and never goes in a row.
  if product.kind.group == :corner { return none }
  tier = product.kind.tier
  unit = Unit { product, at: snapped(kitchen, product, side, middle - product.width / 2) }
  (changed, index) =
    try kitchen.row(side, tier).adding(unit, stretch_at(kitchen, product.kind, side, middle))
  Landing {
    kitchen: following.with_uppers(
      kitchen,
      kitchen.with_row(side, tier, changed),
      side,
      landed: index,
    ),
    slot: Slot { side, tier, index },
  }
}

// If there's no room to push, the product takes the place of the unit that it's dropped on.
pub fn drop_or_replace(kitchen: Kitchen, product: Product, side: Side, middle: Int) -> Landing? {
  if drop(kitchen, product, side, middle) is some(landing) { return landing }
  units = kitchen.row(side, product.kind.tier).units
  index = try units.find_where(unit => unit.at <= middle < unit.end())
  cleared = try remove(kitchen, Slot { side, tier: product.kind.tier, index })
  landing = try drop(cleared, product, side, units[index].at + product.width / 2)
  Landing { ..landing, replaced: units[index].product }
}

pub fn move(kitchen: Kitchen, slot: Slot, side: Side, middle: Int) -> Landing? {
  landing = try drop(try remove(kitchen, slot), (try kitchen.unit(slot)).product, side, middle)
  if side != slot.side { return landing }
  followed = following.with_uppers(
    kitchen,
    landing.kitchen,
    side,
    lifted: slot.index,
    landed: landing.slot.index,
  )
  Landing { kitchen: followed, slot: landing.slot }
}

pub fn nudge(kitchen: Kitchen, slot: Slot, distance: Int) -> Kitchen? {
  unit = try kitchen.unit(slot)
  moved = Unit { ..unit, at: (unit.at + distance).clamp(0, longest_wall) }
  following.with_uppers(kitchen, try kitchen.replacing(slot, moved), slot.side)
}

pub fn remove(kitchen: Kitchen, slot: Slot) -> Kitchen? {
  if kitchen.unit(slot) is none { return none }
  kitchen.with_row(slot.side, slot.tier, kitchen.row(slot.side, slot.tier).without(slot.index))
}

// Returns none if there's no neighbor on that side.
pub fn swap(kitchen: Kitchen, slot: Slot, toward: catalog.Hand) -> Landing? {
  index = try Size.of(slot.index + toward.sign())
  changed = try kitchen.row(slot.side, slot.tier).swapping(min(index, slot.index))
  Landing {
    kitchen: following.with_uppers(
      kitchen,
      kitchen.with_row(slot.side, slot.tier, changed),
      slot.side,
      lifted: slot.index,
      landed: index,
    ),
    slot: Slot { ..slot, index },
  }
}

// Changes a unit's size or hinge. It keeps its left edge, unless it's meant to be centered on
// something.
pub fn exchange(kitchen: Kitchen, slot: Slot, product: Product) -> Kitchen? {
  unit = try kitchen.unit(slot)
  at = if product.kind is :sink_base | :hood {
    max(0, unit.middle() - product.width / 2)
  } else {
    unit.at
  }

  following.with_uppers(kitchen, try kitchen.replacing(slot, Unit { product, at }), slot.side)
}

// Fits the kitchen to a room that has been measured again.
pub fn refit(kitchen: Kitchen, room: Room) -> Kitchen {
  var fitted = kitchen.with_room(room)
  for side in room.shape.sides { fitted = following.with_uppers(kitchen, fitted, side) }
  fitted
}

// Finds a place on one of these walls: where the product belongs if it has such a place, or else
// the first gap that it fits, or else anywhere that it can push its way into.
pub fn add(kitchen: Kitchen, product: Product, sides: [Side]) -> Landing? {
  var wishes = List<(Int, Side, Int)>()
  for side in sides {
    for middle in homes(kitchen, product.kind, side) { wishes.push((0, side, middle)) }
    for (middle, fits) in gaps(kitchen, product, side) {
      wishes.push((if fits { 1 } else { 2 }, side, middle))
    }
  }

  for (_, side, middle) in wishes.sorted_by(((rank, _, _)) => rank) {
    if drop(kitchen, product, side, middle) is some(landing) { return landing }
  }

  none
}

// A sink belongs over the plumbing, and a hood over a range, unless one is there already.
fn homes(kitchen: Kitchen, kind: Kind, side: Side) -> List<Int> {
  var middles = kitchen.row(side, :base).units
    .filter(unit => unit.product.kind == catalog.kind_below(kind))
    .map(unit => unit.middle())
  if kind == :sink_base and kitchen.room.wall(side).plumbing is some(drain) { middles.push(drain) }
  units = kitchen.row(side, kind.tier).units
  middles.filter(
    middle => not units.any(unit => unit.product.kind == kind and unit.at <= middle <= unit.end())
  )
}

// Returns where the product's middle would go in each gap, and whether it fits there. A run grows
// out from its corner, which on the left wall is at the right end.
fn gaps(kitchen: Kitchen, product: Product, side: Side) -> List<(Int, Bool)> {
  var free = spans.free_space(spans.along(kitchen, side, product.kind.tier))
  for obstacle in obstacles.in_way_of(kitchen, side, product.kind) {
    free = free.flat_map(gap => gap.without(Extent(obstacle.from, obstacle.to)))
  }

  found = free.map(gap => {
    half = min(product.width, gap.size()) / 2
    (if side == :left { gap.to - half } else { gap.from + half }, gap.size() >= product.width)
  })

  if side == :left { found.reversed() } else { found }
}

// Returns the part of the wall round a point that's clear of anything that this kind can't cover.
fn stretch_at(kitchen: Kitchen, kind: Kind, side: Side, point: Int) -> Stretch {
  var from = 0, to: Int = kitchen.room.wall(side).length
  for obstacle in obstacles.in_way_of(kitchen, side, kind) {
    if (obstacle.from + obstacle.to) / 2 <= point {
      from = max(from, obstacle.to)
    } else {
      to = min(to, obstacle.from)
    }
  }

  Stretch { from: min(from, to), to }
}

// A unit is drawn to its home first, then to any edge in either row, and otherwise to a half inch.
fn snapped(kitchen: Kitchen, product: Product, side: Side, at: Int) -> Position {
  bounds = kitchen.row(side, product.kind.tier).bounds
  edges = Tier.all.flat_map(tier => kitchen.row(side, tier).units
    .flat_map(unit => [Int(unit.at), unit.end()]))
  aligned = (edges + [bounds.from, bounds.to]).flat_map(edge => [edge, edge - product.width])
  at_home = homes(kitchen, product.kind, side).map(middle => middle - product.width / 2)
  best =
    nearest(at_home, at) else nearest(aligned, at) else ((at + grid / 2).floor_div(grid) * grid)
  best.clamp(bounds.from, bounds.to)
}

fn nearest(choices: [Int], at: Int) -> Int? {
  choices
    .filter(choice => (choice - at).abs() <= snap_distance)
    .min_by(choice => (choice - at).abs())
}
