// What makes a change a fix. The search in proposals.stet may try anything, but this file is the
// only place where a Fix can be made.
import ./catalog { Product, Tier }
import ./collisions { Collision }
import ./hoods { has_range_within }
import ./inches { inch }
import ./kitchen { Kitchen, Slot, Spot }
import ./room { Side }
import ./row { Row, Unit }
import ./survey { Jam, Survey }
import ./warnings

// `after` is `before` with a change that clears `collision`.
pub type Fix {
  pub readonly collision: Collision,
  pub readonly before: Kitchen,
  pub readonly after: Kitchen,
}
  claim collisions.find(@before).has(@collision) and not collisions.find(@after).has(@collision)
  claim every slot: Slot {
    if slot.tier == :base and @before.unit(slot) is some(unit) and unit.product.kind == :sink_base {
      @after.unit(slot) == unit
    }
  }
  // A collision names places in a row, so each place has to hold the same piece as before.
  claim every slot: Slot { is_same_piece(@before.unit(slot), @after.unit(slot)) }
  // Nor does it do other harm. It doesn't get there by changing the room or the handles, or by
  // taking a cabinet out, and it doesn't trade one trouble for another.
  claim @after.room == @before.room and @after.style == @before.style
  claim @after.placed().size == @before.placed().size
  claim every other in collisions.find(@after) { collisions.find(@before).has(other) }
  claim every warning in warnings.find(@after) { warnings.find(@before).has(warning) }
  // What was wrong already gets no worse. Whatever stops a door or a drawer stopped that one
  // before, and no later.
  claim every now in Survey(@after).jams {
    any was in Survey(@before).jams {
      was.collision == now.collision
        and was.front == now.front
        and was.z == now.z
        and was.openness <= now.openness
    }
  }
  claim every warning, size in warnings.measure(@after) {
    warnings.measure(@before).get(warning) is some(was) and size <= was
  }
  claim every slot: Slot { keeps_hood(@before, @after, slot) }

// A hood ends up within an inch of a range's middle, or else as near to one as it was.
spec fn keeps_hood(before: Kitchen, after: Kitchen, slot: Slot) -> Bool {
  if after.product(:in_row(slot))?.kind == :hood
      and before.unit(slot) is some(was)
      and after.unit(slot) is some(now) {
    every reach: Int {
      if reach >= inch and has_range_within(before, slot.side, was, reach) {
        has_range_within(after, slot.side, now, reach)
      }
    }
  }
}

// A piece may have moved or been rehinged. Only a cabinet may have changed its width, and only to a
// narrower one that's stocked.
spec fn is_same_piece(before: Unit?, after: Unit?) -> Bool {
  was = before?.product else return after is none
  now = after?.product else return false
  now.kind == was.kind
    and if now.width != was.width {
      now.width < was.width and now.kind.widths().has(now.width) and now.kind.group != :appliance
    }
}

pub fn Fix.checked(collision: Collision, before: Kitchen, after: Kitchen) -> Fix? {
  if after.room != before.room or after.style != before.style { return none }
  if after.placed().size != before.placed().size { return none }
  if not does_no_harm(before, Survey(before).jams, after) { return none }

  (known, remaining) = (collisions.find(before), collisions.find(after))
  if not known.has(collision) or remaining.has(collision) { return none }
  if not remaining.all(other => known.has(other)) { return none }
  prove every slot: Slot { keeps_hood(before, after, slot) } by {
    hood_is_kept(before, after, slot)
  }

  Fix { collision, before, after }
}

proof fn hood_is_kept(before: Kitchen, after: Kitchen, slot: Slot) {
  require warnings.are_no_worse(before, after)
  require keeps_pieces(before.row(slot.side, :base), after.row(slot.side, :base))
  claim keeps_hood(before, after, slot)

  spot = Spot.in_row(slot)
  (was, now) = (hoods.distance_off_center(before, spot), hoods.distance_off_center(after, spot))
  prove if after.product(spot)?.kind == :hood and was is some(earlier) and now is some(later) {
    later <= max(inch, earlier)
  }
}

// `jams` are those of `before`. The search asks this of many changes, and works them out only once.
pub fn does_no_harm(before: Kitchen, jams: [Jam], after: Kitchen) -> Bool {
  keeps_walls(before, after)
    and warnings.are_no_worse(before, after)
    and Survey(after).jams.all(now => jams.any(was => is_as_bad(was, now)))
}

// A narrower pantry can have fewer doors, so an index alone doesn't say which door it is.
fn is_as_bad(was: Jam, now: Jam) -> Bool {
  was.collision == now.collision
    and was.front == now.front
    and was.z == now.z
    and was.openness <= now.openness
}

fn keeps_walls(before: Kitchen, after: Kitchen) -> Bool {
  claim if result {
    every slot: Slot { is_same_piece(before.unit(slot), after.unit(slot)) }
  }

  Side.all.all(side => keeps_wall(before, after, side))
}

fn keeps_wall(before: Kitchen, after: Kitchen, side: Side) -> Bool {
  keeps_sinks(before.row(side, :base), after.row(side, :base))
    and Tier.all.all(tier => keeps_pieces(before.row(side, tier), after.row(side, tier)))
}

fn keeps_pieces(before: Row, after: Row) -> Bool {
  if after.units.size != before.units.size { return false }
  for index, unit in before.units {
    if not may_become(unit.product, after.units[index].product) { return false }
  }

  true
}

fn may_become(was: Product, now: Product) -> Bool {
  if now.kind != was.kind or now.width > was.width { return false }
  now.width == was.width or (was.kind.group != :appliance and was.kind.widths().has(now.width))
}

fn keeps_sinks(before: Row, after: Row) -> Bool {
  for index, unit in before.units {
    if unit.product.kind == :sink_base and after.units.get(index) != unit { return false }
  }

  true
}

// Returns how many collisions go along with the one that it names.
pub fn Fix.others_cleared(self) -> Int {
  collisions.find(@before).size - collisions.find(@after).size - 1
}

// These are in order of number.
pub fn Fix.moved_appliances(self) -> List<Slot> {
  claim every slot: Slot { result.has(slot) == @moves_appliance(slot) }

  all = @before.placed()
  var found = List<Slot>()
  for index, placed in all {
    invariant every slot: Slot {
      found.has(slot)
        == (all[..index].any(it => it.spot == :in_row(slot)) and @moves_appliance(slot))
    }

    if placed.spot is :in_row(slot) and @moves_appliance(slot) { found.push(slot) }
  }

  found
}

fn Fix.moves_appliance(self, slot: Slot) -> Bool {
  @before.product(:in_row(slot))?.kind.group == :appliance
    and @after.unit(slot)?.at != @before.unit(slot)?.at
}
