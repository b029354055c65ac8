import ./catalog { Kind }
import ./inches { inch }

fn stretch(from: Int, to: Int) -> Stretch { Stretch { from: from * inch, to: to * inch } }

fn cabinet(size: Int, at: Int) -> Unit {
  Unit { product: Kind.door_base.product(size), at: at * inch }
}

// Returns where each unit starts and ends, in inches.
fn ends(row: Row?) -> List<(Int, Int)> {
  (row else return []).units.map(unit => (unit.at / inch, unit.end() / inch))
}

fn sample() -> Row {
  Row.pack(stretch(0, 100), [cabinet(12, 10), cabinet(18, 30), cabinet(24, 50)])
    else panic("it fits")
}

fn added(size: Int, at: Int, within: Stretch = stretch(0, 100)) -> List<(Int, Int)> {
  ends(sample().adding(cabinet(size, at), within).map(found => found.0))
}

test "a unit that's dropped in the open moves nothing" {
  expect added(15, 80) == [(10, 22), (30, 48), (50, 74), (80, 95)]
}

test "a unit pushes its neighbors both ways, and they push theirs" {
  expect added(21, 36) == [(6, 18), (18, 36), (36, 57), (57, 81)]
}

test "a unit gives way once its neighbors have reached the end of the wall" {
  expect added(36, 22) == [(0, 12), (12, 30), (30, 66), (66, 90)]
  expect added(36, 90) == [(10, 22), (22, 40), (40, 64), (64, 100)]
}

test "nothing is pushed out of the stretch, or moved if it's outside it" {
  expect added(15, 31, within: stretch(0, 49)) == [(4, 16), (16, 31), (31, 49), (50, 74)]
  expect added(21, 31, within: stretch(0, 60)) == []
}

expect ends(sample().replacing(0, cabinet(12, 25))) == [(25, 37), (37, 55), (55, 79)]
expect ends(sample().without(1)) == [(10, 22), (50, 74)]
expect ends(sample().swapping(0)) == [(10, 28), (36, 48), (50, 74)]
expect sample().swapping(2) is none

test "a shorter wall closes the gaps before it loses a unit" {
  expect ends(sample().refitted(stretch(0, 54))) == [(0, 12), (12, 30), (30, 54)]
  expect ends(sample().refitted(stretch(0, 53))) == [(10, 22), (30, 48)]
}

test "a row takes a unit just when it has room, and keeps the rest in order" (units: List<Unit>) {
  var row = Row.empty(stretch(24, 200))
  for unit in units {
    (next, index) = row.adding(unit, row.bounds) else {
      expect total_width(row.units) + unit.product.width > 176 * inch
      continue
    }

    expect next.units[index].product == unit.product
    expect next.without(index).units.map(it => it.product) == row.units.map(it => it.product)
    row = next
  }
}
