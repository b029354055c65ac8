// Searches for the smallest changes that clear a collision.
import ./catalog { Hand, Product, narrowest, panel_thickness }
import ./collisions { Collision, Target }
import ./fix { Fix }
import ./following
import ./kitchen { Kitchen, Slot, Spot }
import ./pieces
import ./remedy { Proposal, Remedy }
import ./room { Side }
import ./row { Position, Row, Unit }
import ./spans { Span }
import ./survey { Survey }

// Fillers are proposed in quarters of an inch.
const step = 2

// Each try opens every door in the room, so a long run isn't tried to its end.
const most_cabinets_to_try = 4

// Returns the best remedy of each kind that works.
pub fn find(kitchen: Kitchen, collision: Collision) -> List<Proposal> {
  claim every proposal in result {
    proposal.fix.collision == collision and proposal.fix.before == kitchen
  }

  (before, ways) = (Survey(kitchen), retreats(kitchen, collision))
  best = [
    ways.filter_map(way => widen_filler(before, collision, way)).min_by(it => it.cost),
    ways.filter_map(way => narrow_cabinet(before, collision, way)).min_by(it => it.cost),
    swap_hinge(kitchen, collision),
  ]
  var found = List<Proposal>()
  for candidate in best {
    idea = candidate else continue
    fix = Fix.checked(collision, kitchen, idea.after) else continue
    found.push(Proposal.checked(idea.remedy, fix) else continue)
  }

  found
}

// `cost` is how much wall the change gives up.
type Idea { remedy: Remedy, after: Kitchen, cost: Int = 0 }

// A way for one party to get clear of the other. The unit at `slot` backs `away`, and pushes
// whatever is behind it.
type Retreat { slot: Slot, away: Hand }

fn retreats(kitchen: Kitchen, collision: Collision) -> List<Retreat> {
  var found = [retreat(kitchen, collision.mover, collision.target)].filter_map(it => it)
  if collision.target is :cabinet(spot)
      and retreat(kitchen, spot, :cabinet(collision.mover)) is some(way) {
    found.push(way)
  }

  found
}

fn retreat(kitchen: Kitchen, party: Spot, other: Target) -> Retreat? {
  :in_row(slot) = party else return none
  unit = try kitchen.unit(slot)
  away: Hand = if is_to_the_left(kitchen, other, slot.side, unit) { :right } else { :left }
  if other is :cabinet(:in_row(neighbor)) and neighbor.side == slot.side {
    return Retreat { slot, away }
  }

  // A filler belongs in the corner, and not in the middle of a run.
  index = end_of_run(kitchen.row(slot.side, slot.tier), slot.index, away.opposite())
  Retreat { slot: Slot { ..slot, index }, away }
}

fn is_to_the_left(kitchen: Kitchen, other: Target, side: Side, unit: Unit) -> Bool {
  :cabinet(spot) = other else return unit.middle() < kitchen.room.wall(side).length / 2
  pieces.of(kitchen).any(
    piece => piece.spot == spot
      and piece.body.in_room(kitchen.room, piece.side).on_wall(kitchen.room, side).x.middle()
        < unit.middle()
  )
}

// Follows units that touch, and stops short of a sink.
fn end_of_run(row: Row, start: Size, toward: Hand) -> Size {
  var index = start
  while row.units.get(index + toward.sign()) is some(next) {
    is_touching = next.end() == row.units[index].at or next.at == row.units[index].end()
    if not is_touching or next.product.kind == :sink_base { break }
    index += toward.sign()
  }

  index
}

fn widen_filler(before: Survey, collision: Collision, way: Retreat) -> Idea? {
  nearest = try back_off(before, before.kitchen, collision, way, step)

  // If new panels take all the space that opens up, it has to go further to leave a wider gap.
  taken = (panels_ahead(nearest.0, way) - panels_ahead(before.kitchen, way)) * panel_thickness
  (after, cost) = if taken < nearest.1 {
    nearest
  } else {
    try back_off(before, before.kitchen, collision, way, taken + step)
  }

  Idea { remedy: :wider_filler(way.slot, try gap_left_by(after, way)), after, cost }
}

// Tries one size down before two, and the nearest cabinet before those behind it.
fn narrow_cabinet(before: Survey, collision: Collision, way: Retreat) -> Idea? {
  kitchen = before.kitchen
  for sizes_down in 1..=2 {
    var tried = 0
    for slot in cabinets_behind(kitchen, way) {
      if tried == most_cabinets_to_try { break }
      unit = try kitchen.unit(slot)
      product = unit.product.narrower(sizes_down) else continue
      tried += 1
      saved = unit.product.width - product.width
      at = if way.away == :right { unit.at + saved } else { unit.at }
      narrowed = try kitchen.replacing(slot, Unit { product, at })

      // Those in front close up behind it, so that all the width that's saved goes to the filler.
      closing_up = if slot == way.slot { 0 } else { saved }
      (after, _) = back_off(before, narrowed, collision, way, closing_up) else continue
      return Idea {
        remedy: :narrower_cabinet(slot, try gap_left_by(after, way)),
        after,
        cost: saved,
      }
    }
  }

  none
}

// Width that's saved beyond the sink is no use, since the sink can't move to pass it on. Nor is it
// needed beyond an open gap.
fn cabinets_behind(kitchen: Kitchen, way: Retreat) -> List<Slot> {
  row = kitchen.row(way.slot.side, way.slot.tier)
  var found = List<Slot>(), index: Int = way.slot.index
  while row.units.get(index) is some(unit) and unit.product.kind != :sink_base {
    if unit.product.kind.group != :appliance { found.push(Slot { ..way.slot, index }) }
    index += way.away.sign()
    next = row.units.get(index) else break
    if max(next.at - unit.end(), unit.at - next.end()) >= narrowest { break }
  }

  found
}

fn swap_hinge(kitchen: Kitchen, collision: Collision) -> Idea? {
  :in_row(slot) = collision.mover else return none
  unit = try kitchen.unit(slot)
  if not unit.product.has_one_door() { return none }
  product = Product { ..unit.product, hinge: unit.product.hinge.opposite() }
  Idea {
    remedy: :other_hinge(slot),
    after: try kitchen.replacing(slot, Unit { product, at: unit.at }),
  }
}

// Slides a unit of `start` by the least distance that clears the collision, and returns that too.
// If that's a near miss, it goes a step further where it can, since no wall is quite square.
fn back_off(
  before: Survey,
  start: Kitchen,
  collision: Collision,
  way: Retreat,
  least: Int,
) -> (Kitchen, Int)? {
  var enough = least
  while collision.happens_in(try slid(start, way, enough)) {
    enough += step
    if enough >= narrowest { return none }
  }

  for spare in reverse 0..=(if enough > least { 1 } else { 0 }) {
    distance = enough + spare * step
    moved = slid(start, way, distance) else continue
    followed = following.with_uppers(before.kitchen, moved, way.slot.side)
    if followed != moved and will_do(before, collision, followed) { return (followed, distance) }
    if will_do(before, collision, moved) { return (moved, distance) }
  }

  none
}

fn will_do(before: Survey, collision: Collision, after: Kitchen) -> Bool {
  fix.does_no_harm(before.kitchen, before.jams, after) and not collision.happens_in(after)
}

// Returns none if the row is too full for the unit to go that far.
fn slid(kitchen: Kitchen, way: Retreat, distance: Int) -> Kitchen? {
  unit = try kitchen.unit(way.slot)
  moved = Unit { ..unit, at: try Position.of(unit.at + distance * way.away.sign()) }
  after = try kitchen.replacing(way.slot, moved)
  if after.unit(way.slot) == moved { after } else { none }
}

fn gap_left_by(after: Kitchen, way: Retreat) -> Span? {
  gap = try spans_ahead(after, way).first_where(span => span.content is not :panel(_))
  if gap.content is :filler(_) | :open { gap } else { none }
}

fn panels_ahead(kitchen: Kitchen, way: Retreat) -> Int {
  spans_ahead(kitchen, way).count(span => span.content is :panel(_))
}

// Returns the part of its row that a unit backs away from, with the nearest span first.
fn spans_ahead(kitchen: Kitchen, way: Retreat) -> List<Span> {
  all = spans.along(kitchen, way.slot.side, way.slot.tier)
  position = all.find_where(span => span.content is :unit(index, _) and index == way.slot.index)
    else panic("a unit is in its row's dimensions")
  if way.away == :right { all[..position].reversed() } else { all[position + 1..] }
}
