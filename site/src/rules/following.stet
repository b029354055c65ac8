// A hood stays over its range, and a short cabinet over its refrigerator.
import ./catalog
import ./kitchen { Kitchen, Slot }
import ./room { Side }
import ./row { Position, Unit }
import ./warnings

// `after` is `before` with a change to one wall. Whatever was centered over an appliance that has
// moved goes along with it, if it can get all the way there and fits as well. It may push a hood
// off center, since that gets a warning, where a cabinet that stayed behind would get none.
//
// The pieces keep their order, but for one that was `lifted` from an index, and one that has
// `landed` at an index.
pub fn with_uppers(
  before: Kitchen,
  take after: Kitchen,
  side: Side,
  lifted: Size? = none,
  landed: Size? = none,
) -> Kitchen {
  (earlier, later) = (before.row(side, :base).units, copy after.row(side, :base).units)
  if later == earlier { return after }
  for index, upper in before.row(side, :upper).units {
    was = earlier.find_where(unit => is_centered_over(upper, unit)) else continue
    middle = later.get(new_index(was, lifted, landed) else continue)?.middle() else continue
    if middle == upper.middle() { continue }
    slot = Slot { side, tier: :upper, index }
    wanted = Unit { ..upper, at: Position.of(middle - upper.product.width / 2) else continue }
    moved = after.replacing(slot, wanted) else continue
    if moved.unit(slot) == wanted and warnings.are_no_worse_except_hood_centering(after, moved) {
      after = moved
    }
  }

  after
}

fn is_centered_over(upper: Unit, below: Unit) -> Bool {
  below.product.kind == catalog.kind_below(upper.product.kind) and below.middle() == upper.middle()
}

fn new_index(index: Size, lifted: Size?, landed: Size?) -> Size? {
  if index == lifted { return landed }
  among_the_rest = if lifted is some(gone) and gone < index { index - 1 } else { index }
  if landed is some(new) and new <= among_the_rest { among_the_rest + 1 } else { among_the_rest }
}
