// A row of cabinets and appliances along one wall, and how they push each other.
import json { Json }
import ./catalog { Product }
import ./inches { foot }

pub const longest_wall = 40 * foot

// A distance from the left end of a wall.
pub type Position = Int where 0 <= it <= longest_wall

pub data Stretch { from: Position, to: Position } where from <= to

pub fn Stretch.length(self) -> Int { @to - @from }

// A cabinet or an appliance that has been placed.
pub data Unit { product: Product, at: Position }

pub fn Unit.end(self) -> Int { @at + @product.width }

pub fn Unit.middle(self) -> Int { @at + @product.width / 2 }

// `bounds` is the part of the wall that its corners leave free. The units stay inside it, in order,
// and never overlap.
pub type Row { pub readonly bounds: Stretch, pub readonly units: List<Unit> }
  claim every unit in @units { @bounds.from <= unit.at and unit.end() <= @bounds.to }
  claim every i in 1..@units.size { @units[i - 1].end() <= @units[i].at }

pub Stretch is Json
pub Unit is Json
pub Row is Json

pub fn Row.empty(bounds: Stretch) -> Row { Row { bounds, units: [] } }

pub fn total_width(units: [Unit]) -> Int { units.sum(unit => unit.product.width) }

// Lines the units up in the order given, each as near to where it asks to be as the others allow.
pub fn Row.pack(bounds: Stretch, wishes: [Unit]) -> Row? {
  claim (result is none) == (total_width(wishes) > bounds.length())
  claim if result is some(row) {
    row.bounds == bounds
      and row.units.size == wishes.size
      and every i in 0..wishes.size { row.units[i].product == wishes[i].product }
  }

  var needed = total_width(wishes), edge: Int = bounds.from, units = List<Unit>()
  if needed > bounds.length() { return none }
  for wish in wishes {
    at = min(max(wish.at, edge), bounds.to - needed)
    units.push(Unit { product: wish.product, at })
    edge = at + wish.product.width
    needed -= wish.product.width
  }

  Row { bounds, units }
}

// Like `pack`, but the unit at `index` gets its way first, and pushes those on both sides of it.
pub fn Row.pack_around(bounds: Stretch, wishes: [Unit], index: Size) -> Row? {
  require index < wishes.size
  claim if result is some(row) {
    row.bounds == bounds
      and row.units.size == wishes.size
      and every i in 0..wishes.size { row.units[i].product == wishes[i].product }
  }

  // Packing only pushes to the right, so those on the left step back here.
  pushed = List.filled_by(wishes.size, i => {
    clear_at = wishes[index].at - total_width(wishes[min(i, index)..index])
    at = if i < index { max(0, min(wishes[i].at, clear_at)) } else { wishes[i].at }
    Unit { product: wishes[i].product, at }
  })

  Row.pack(bounds, pushed)
}

// Puts a unit in place of the one at `index`, to slide it or to change its size.
pub fn Row.replacing(self, index: Size, unit: Unit) -> Row? {
  require index < @units.size

  var wishes = copy @units
  wishes[index] = unit
  Row.pack_around(@bounds, wishes, index)
}

// Returns how far left and right a unit can start, if it pushes all the others ahead of it.
pub fn Row.range_of(self, index: Size) -> (Int, Int) {
  require index < @units.size

  (@bounds.from + total_width(@units[..index]), @bounds.to - total_width(@units[index..]))
}

pub fn Row.without(self, index: Size) -> Row {
  require index < @units.size
  claim result.units == @units[..index] + @units[index + 1..]

  var units = @units
  _ = units.remove(index)
  Row { bounds: @bounds, units }
}

// The unit at `index` and the next one trade places, and the rest stay where they are.
pub fn Row.swapping(self, index: Size) -> Row? {
  (first, second) = (try @units.get(index), try @units.get(index + 1))
  var wishes = copy @units
  wishes[index] = Unit { product: second.product, at: first.at }
  wishes[index + 1] = Unit { product: first.product, at: second.end() - first.product.width }
  Row.pack(@bounds, wishes)
}

// Adds a unit, and returns its index too. It pushes only the units that are wholly `within` a
// stretch of the wall, and no further than its ends. Returns none if there isn't room.
pub fn Row.adding(self, unit: Unit, within: Stretch) -> (Row, Size)? {
  first = @units.count(other => other.at < within.from)
  last = max(first, @units.count(other => other.end() <= within.to))
  from = max(within.from, if first > 0 { @units[first - 1].end() } else { @bounds.from })
  to = min(within.to, if last < @units.size { @units[last].at } else { @bounds.to })
  if from > to { return none }

  var neighbors: List<Unit> = @units[first..last]
  index = neighbors.count(other => other.middle() < unit.middle())
  neighbors.insert(index, unit)
  pushed = try Row.pack_around(Stretch { from, to }, neighbors, index)
  (try Row.pack(@bounds, @units[..first] + pushed.units + @units[last..]), first + index)
}

// Fits the row to new bounds. If it's too long for them, it loses units from its right end.
pub fn Row.refitted(self, bounds: Stretch) -> Row {
  claim result.bounds == bounds
  claim if total_width(@units) <= bounds.length() { result.units.size == @units.size }

  if Row.pack(bounds, @units) is some(row) { return row }
  for kept in reverse 1..@units.size {
    if Row.pack(bounds, @units[..kept]) is some(row) { return row }
  }

  Row.empty(bounds)
}
