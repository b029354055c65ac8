// A hood stays over its range, and a short cabinet over its refrigerator.
import ./catalog { Kind }
import ./kitchen { Kitchen, Slot }
import ./room { Side }
import ./row { Position, Unit }
import ./warnings

// `after` is `before` with a change to one row. Whatever was centered over an appliance that has
// moved goes along with it, if it can get all the way there and does no harm.
pub fn with_uppers(before: Kitchen, take after: Kitchen, side: Side) -> Kitchen {
  for index, upper in before.row(side, :upper).units {
    middle = new_middle(before, after, side, upper) else continue
    slot = Slot { side, tier: :upper, index }
    wanted = Unit { ..upper, at: Position.of(middle - upper.product.width / 2) else continue }
    moved = after.replacing(slot, wanted) else continue
    if moved.unit(slot) == wanted and warnings.are_no_worse(after, moved) { after = moved }
  }

  after
}

// Returns where the appliance under an upper unit has gone, if it has moved along its wall.
fn new_middle(before: Kitchen, after: Kitchen, side: Side, upper: Unit) -> Int? {
  kind = try catalog.kind_below(upper.product.kind)
  (earlier, later) = (middles(before, side, kind), middles(after, side, kind))
  if earlier.size != later.size or later.has(upper.middle()) { return none }
  later[try earlier.find(upper.middle())]
}

fn middles(kitchen: Kitchen, side: Side, kind: Kind) -> List<Int> {
  kitchen.row(side, :base).units
    .filter(unit => unit.product.kind == kind)
    .map(unit => unit.middle())
}
