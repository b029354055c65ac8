// How near each hood is to the middle of a range.
import ./kitchen { Kitchen, Spot }
import ./room { Side }
import ./row { Unit }

pub spec fn has_range_within(kitchen: Kitchen, side: Side, hood: Unit, reach: Int) -> Bool {
  any unit in kitchen.row(side, :base).units {
    unit.product.kind == :range and -reach <= unit.middle() - hood.middle() <= reach
  }
}

// Returns how far a piece's middle is from that of the nearest range, or none if its wall has none.
pub fn distance_off_center(kitchen: Kitchen, hood: Spot) -> Int? {
  claim if hood is :in_row(slot) and kitchen.unit(slot) is some(unit) {
    every reach: Int {
      has_range_within(kitchen, slot.side, unit, reach)
        == (result is some(distance) and distance <= reach)
    }
  }

  :in_row(slot) = hood else return none
  middle = (try kitchen.unit(slot)).middle()
  kitchen.row(slot.side, :base).units
    .filter(unit => unit.product.kind == :range)
    .map(unit => (unit.middle() - middle).abs())
    .min()
}
