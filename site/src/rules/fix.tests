import ./helpers { along_wall, unit_at }
import ./inches { inch }
import ./room { Opening, Room, Wall }
import ./samples { doorway, furnished, unit }

const hinged_at_wall = Collision {
  mover: :in_row(Slot { side: :back, tier: :base, index: 0 }),
  target: :wall,
}

fn is_fix(before: [row.Unit], after: [row.Unit]) -> Bool {
  kitchens = [before, after].map(units => along_wall("100", units, openings: [doorway(70, 30)]))
  Fix.checked(hinged_at_wall, kitchens[0], kitchens[1]) is not none
}

test "a fix has to clear its collision" {
  expect is_fix([unit(:door_base, 18, 0)], [unit(:door_base, 18, 2)])
  expect not is_fix([unit(:door_base, 18, 0)], [unit(:door_base, 18, 1)])
}

test "a fix can't move the sink, or shrink it" {
  before = [unit(:door_base, 18, 0), unit(:sink_base, 30, 18)]
  expect is_fix(before, [unit(:door_base, 15, 3), unit(:sink_base, 30, 18)])
  expect not is_fix(before, [unit(:door_base, 18, 2), unit(:sink_base, 30, 20)])
  expect not is_fix(before, [unit(:door_base, 15, 3), unit(:sink_base, 27, 18)])
}

test "a fix can't take the cabinet away, or push one into a doorway" {
  expect not is_fix([unit(:door_base, 18, 0)], [])
  expect not is_fix([unit(:door_base, 18, 0)], [unit(:door_base, 18, 53)])
}

test "a fix can't turn one piece into another" {
  door = unit(:door_base, 18, 0)
  expect not is_fix([door], [unit(:dishwasher, 24, 0)])
  expect not is_fix([door], [unit(:drawer_base, 18, 0)])
  expect not is_fix(
    [door, unit(:door_base, 30, 20)],
    [unit(:door_base, 18, 2), unit(:sink_base, 30, 20)],
  )
}

test "a fix can't change the order of the pieces" {
  expect not is_fix(
    [unit(:door_base, 18, 0), unit(:drawer_base, 18, 18)],
    [unit(:drawer_base, 18, 0), unit(:door_base, 18, 18)],
  )
  expect not is_fix(
    [unit(:door_base, 18, 0), unit(:door_base, 15, 18)],
    [unit(:door_base, 15, 2), unit(:door_base, 18, 17)],
  )
}

test "a fix can't move a piece to another row" {
  before = [unit(:door_base, 18, 0), unit(:door_base, 18, 20)]
  expect not is_fix(before, [unit(:door_base, 18, 2), unit(:wall, 18, 20)])
}

test "a fix can only change a width to a cabinet's narrower stock one" {
  expect not is_fix([unit(:door_base, 18, 0)], [unit(:door_base, each(16, 21), 2)])
  expect is_fix([unit(:fridge, 33, 0)], [unit(:fridge, 33, 3)])
  expect not is_fix([unit(:fridge, 33, 0)], [unit(:fridge, 30, 3)])
}

test "a fix can't trade its collision for another, or name one that isn't there" {
  pantry = unit(:pantry, 18, 38, hinge: :right)
  before = [unit(:door_base, 18, 0), pantry, unit(:wall, 12, 10, hinge: :right)]
  expect is_fix(before, [unit(:door_base, 18, 2), pantry, unit(:wall, 12, 24, hinge: :right)])
  expect not is_fix(before, [unit(:door_base, 18, 2), pantry, unit(:wall, 12, 26, hinge: :right)])
  expect not is_fix([unit(:door_base, 18, 2)], [unit(:door_base, 18, 3)])
}

test "a fix can't take the wall away, or change the handles" {
  before = along_wall("100", [unit(:door_base, 18, 1)], openings: [doorway(70, 30)])
  var open_ended = copy before.room, with_knobs = copy before
  open_ended.back.set_open(:left, true)
  with_knobs.style.handle = :knob
  after = each(before.with_room(open_ended), with_knobs)
  expect collisions.find(after) == []
  expect Fix.checked(hinged_at_wall, before, after) is none
}

test "a fix can move a hood that has no range, or bring one nearer, but not take one further" {
  (door, slid, range) = (unit(:door_base, 18, 0), unit(:door_base, 18, 2), unit(:range, 30, 30))
  expect is_fix([door, unit(:hood, 30, 35)], [slid, unit(:hood, 30, each(25, 40))])
  expect is_fix([door, range, unit(:hood, 30, 35)], [slid, range, unit(:hood, 30, 33)])
  expect not is_fix([door, range, unit(:hood, 30, 35)], [slid, range, unit(:hood, 30, 36)])
}

test "a fix can slide a countertop off a window, but not further over it or onto another" {
  (windows, is_allowed) = each<(List<Int>, Bool)>(([0], true), ([17], false), ([0, 19], false))
  openings = windows.map(at => Opening { ..samples.window(at, 12), sill: 35 * inch })
  before = along_wall("100", [unit(:door_base, 18, 0)], openings: openings)
  after = along_wall("100", [unit(:door_base, 18, 2)], openings: openings)
  expect (Fix.checked(hinged_at_wall, before, after) is not none) == is_allowed
}

test "a fix can't push a piece into an end wall, or further in" {
  // The end wall is from 60 to 64½ inches along the right wall. A hood has no door to hit it with.
  left = Wall { length: 60 * inch, left_end: 80 * inch }
  galley = Room { shape: :galley, left, back: Wall { length: 96 * inch } }
  (from, to, is_allowed) = each((38, 37, true), (37, 38, false), (36, 37, false))
  before = furnished(galley, right: [unit(:door_base, 18, 0), unit(:hood, 24, from)])
  after = furnished(galley, right: [unit(:door_base, 18, 2), unit(:hood, 24, to)])
  collision = Collision {
    mover: :in_row(Slot { side: :right, tier: :base, index: 0 }),
    target: :wall,
  }

  expect (Fix.checked(collision, before, after) is not none) == is_allowed
}

test "a fix can't take a panel's room, but can narrow a gap that had none" {
  (range_at, is_allowed) = each(("45¼", true), ("45⅛", false), ("44¾", false), ("44⅝", true))
  range = unit_at(:range, 24, range_at)
  before = [unit(:door_base, 18, 0), unit(:dishwasher, 24, 20), range]
  after = [unit(:door_base, 18, 2), unit_at(:dishwasher, 24, "20½"), range]
  expect is_fix(before, after) == is_allowed
}
