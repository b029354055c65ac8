// What makes a change a fix. The search in proposals.stet may try anything, but this file is the
// only place where a Fix can be made.
import ./collisions { Collision }
import ./kitchen { Kitchen, Slot }
import ./room { Side }
import ./row { Row }
import ./warnings

// `after` is `before` with a change that clears `collision`.
pub type Fix {
  pub readonly collision: Collision,
  pub readonly before: Kitchen,
  pub readonly after: Kitchen,
}
  claim collisions.find(@before).has(@collision) and not collisions.find(@after).has(@collision)
  claim every slot: Slot {
    if slot.tier == :base and @before.unit(slot) is some(unit) and unit.product.kind == :sink_base {
      @after.unit(slot) == unit
    }
  }
  // Nor does it do other harm. It doesn't get there by changing the room or the handles, or by
  // taking a cabinet out, and it doesn't trade one trouble for another.
  claim @after.room == @before.room and @after.style == @before.style
  claim @after.placed().size == @before.placed().size
  claim every other in collisions.find(@after) { collisions.find(@before).has(other) }
  claim every warning in warnings.find(@after) { warnings.find(@before).has(warning) }

pub fn Fix.checked(collision: Collision, before: Kitchen, after: Kitchen) -> Fix? {
  if after.room != before.room or after.style != before.style { return none }
  if after.placed().size != before.placed().size { return none }
  if not Side.all.all(side => keeps_sinks(before.row(side, :base), after.row(side, :base))) {
    return none
  }

  (known, remaining) = (collisions.find(before), collisions.find(after))
  if not known.has(collision) or remaining.has(collision) { return none }
  if not remaining.all(other => known.has(other)) { return none }
  known_warnings = warnings.find(before)
  if not warnings.find(after).all(warning => known_warnings.has(warning)) { return none }
  Fix { collision, before, after }
}

fn keeps_sinks(before: Row, after: Row) -> Bool {
  for index, unit in before.units {
    if unit.product.kind == :sink_base and after.units.get(index) != unit { return false }
  }

  true
}

// Returns how many collisions go along with the one that it names.
pub fn Fix.others_cleared(self) -> Int {
  collisions.find(@before).size - collisions.find(@after).size - 1
}
