// A whole design: the room, its rows of cabinets, and how they're finished.
import json { Json }
import ./catalog { Hand, Product, Tier }
import ./room { Room, Side }
import ./row { Row, Stretch, Unit }

// `reach` is how far a handle stands out from its door. Both sizes are in eighths of an inch.
pub table Handle | label: Str    | reach: Int | length: Int {
  edge           | "Edge pulls"  | 4          | 32
  knob           | "Knobs"       | 8          | 10
  bar            | "Bar pulls"   | 12         | 48
  chunky         | "Chunky bars" | 16         | 56
}

pub table Finish | label: Str {
  sage           | "Sage"
  cream          | "Cream"
  oak            | "Oak"
  harbor         | "Harbor blue"
  clay           | "Clay"
}

pub data Style { handle: Handle = :bar, finish: Finish = :sage }

// A place in one of the rows.
pub data Slot { side: Side, tier: Tier, index: Size }

// Where a cabinet is. One in a corner touches two walls, but has only one spot.
pub type Spot = in_row(Slot) | in_corner(hand: Hand, tier: Tier)

pub data Placed { spot: Spot, product: Product }

// Each row has exactly the bounds that the room leaves it. A wall that the room's shape doesn't use
// keeps its rows, so that they come back with it.
pub type Kitchen { pub readonly room: Room, rows: List<Row>, pub style: Style }
  claim @rows.size == row_count
  claim every i in 0..row_count { @rows[i].bounds == bounds_of_row(@room, i) }

pub Kitchen is Json

const row_count = 6

fn row_index(side: Side, tier: Tier) -> Size { Int(side) * 2 + Int(tier) }

fn bounds_of_row(room: Room, index: Size) -> Stretch {
  room.bounds(Side.all[index / 2], Tier.all[index % 2])
}

pub fn Kitchen.new(room: Room) -> Kitchen {
  rows = List.filled_by(row_count, i => Row.empty(bounds_of_row(room, i)))
  Kitchen { room, rows, style: Style {} }
}

pub fn Kitchen.row(self, side: Side, tier: Tier) -> read Row { @rows[row_index(side, tier)] }

pub fn Kitchen.unit(self, slot: Slot) -> Unit? { @row(slot.side, slot.tier).units.get(slot.index) }

// This counts the units on walls that aren't in use too.
pub fn Kitchen.unit_count(self) -> Int { @rows.sum(row => row.units.size) }

pub fn Kitchen.with_row(take self, side: Side, tier: Tier, row: Row) -> Kitchen {
  require row.bounds == @room.bounds(side, tier)

  var rows = @rows
  rows[row_index(side, tier)] = row
  Kitchen { room: @room, rows, style: @style }
}

// Returns none if the slot is empty, or if its row hasn't room for the new unit.
pub fn Kitchen.replacing(self, slot: Slot, unit: Unit) -> Kitchen? {
  if @unit(slot) is none { return none }
  changed = try @row(slot.side, slot.tier).replacing(slot.index, unit)
  @with_row(slot.side, slot.tier, changed)
}

// Cabinets slide to suit the new measurements, and those that no longer fit are left out.
pub fn Kitchen.with_room(self, room: Room) -> Kitchen {
  rows = List.filled_by(row_count, i => @rows[i].refitted(bounds_of_row(room, i)))
  Kitchen { room, rows, style: @style }
}

// Lists every cabinet and appliance, walking round the room from left to right: the base rows
// first, and then the upper ones. The drawings and the order list number them in this order.
pub fn Kitchen.placed(self) -> List<Placed> {
  claim every placed in result { @product(placed.spot) == placed.product }
  claim every spot: Spot {
    times_listed(result, spot) == if @product(spot) is none { 0 } else { 1 }
  }

  @placed_in_tier(:base) + @placed_in_tier(:upper)
}

// Returns what stands at a spot, which is nothing if the room's shape doesn't use its wall.
pub fn Kitchen.product(self, spot: Spot) -> Product? {
  match spot {
    :in_row(slot) => if @room.shape.sides.has(slot.side) { @unit(slot)?.product } else { none }
    :in_corner(hand, tier) => @room.corner_product(hand, tier)
  }
}

fn Kitchen.placed_in_tier(self, tier: Tier) -> List<Placed> {
  @placed_in_row(:left, tier)
    + @placed_in_corner(:left, tier)
    + @placed_in_row(:back, tier)
    + @placed_in_corner(:right, tier)
    + @placed_in_row(:right, tier)
}

spec fn times_listed(list: [Placed], spot: Spot) -> Int {
  list.count(placed => placed.spot == spot)
}

spec fn is_in_row(spot: Spot, side: Side, tier: Tier) -> Bool {
  spot is :in_row(slot) and slot.side == side and slot.tier == tier
}

fn Kitchen.placed_in_row(self, side: Side, tier: Tier) -> List<Placed> {
  claim every placed in result { @product(placed.spot) == placed.product }
  claim every spot: Spot {
    times_listed(result, spot)
      == if is_in_row(spot, side, tier) and @product(spot) is not none { 1 } else { 0 }
  }

  var found = List<Placed>()
  if not @room.shape.sides.has(side) { return found }
  for index, unit in @row(side, tier).units {
    invariant every spot: Spot {
      times_listed(found, spot)
        == if is_in_row(spot, side, tier) and spot is :in_row(slot) and slot.index < index {
          1
        } else {
          0
        }
    }

    found.push(Placed { spot: :in_row(Slot { side, tier, index }), product: unit.product })
  }

  found
}

fn Kitchen.placed_in_corner(self, hand: Hand, tier: Tier) -> List<Placed> {
  [
    Placed {
      spot: :in_corner(hand, tier),
      product: @room.corner_product(hand, tier) else return [],
    },
  ]
}
