import ./inches { inch }
import ./room { Room, Wall }
import ./samples { doorway, furnished, unit }

const hinged_at_wall = Collision {
  mover: :in_row(Slot { side: :back, tier: :base, index: 0 }),
  target: :wall,
}

fn along_one_wall(units: [row.Unit]) -> Kitchen {
  furnished(
    Room { shape: :one_wall, back: Wall { length: 100 * inch, openings: [doorway(70, 30)] } },
    back: units,
  )
}

fn is_fix(before: [row.Unit], after: [row.Unit]) -> Bool {
  Fix.checked(hinged_at_wall, along_one_wall(before), along_one_wall(after)) is not none
}

test "a fix has to clear its collision" {
  expect is_fix([unit(:door_base, 18, 0)], [unit(:door_base, 18, 2)])
  expect not is_fix([unit(:door_base, 18, 0)], [unit(:door_base, 18, 1)])
}

test "a fix can't move the sink, or shrink it" {
  before = [unit(:door_base, 18, 0), unit(:sink_base, 30, 18)]
  expect is_fix(before, [unit(:door_base, 15, 3), unit(:sink_base, 30, 18)])
  expect not is_fix(before, [unit(:door_base, 18, 2), unit(:sink_base, 30, 20)])
  expect not is_fix(before, [unit(:door_base, 15, 3), unit(:sink_base, 27, 18)])
}

test "a fix can't take the cabinet away, or push one into a doorway" {
  expect not is_fix([unit(:door_base, 18, 0)], [])
  expect not is_fix([unit(:door_base, 18, 0)], [unit(:door_base, 18, 53)])
}
