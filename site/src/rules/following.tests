import ./catalog { Hand, Kind }
import ./inches { inch }
import ./placing
import ./room { Corner, Room, Wall }
import ./samples { furnished, unit }

// These are all the ways that a person can move a piece along its wall.
type Step = move(u8) | nudge(i8) | swap(Hand) | drop(u8) | widen | shorten(u8) | corner(Corner)

fn taking(step: Step, kitchen: Kitchen, slot: Slot) -> Kitchen? {
  var measured = copy kitchen.room
  match step {
    :move(to) => return placing.move(kitchen, slot, :back, Int(to) * inch)?.kitchen
    :nudge(distance) => return placing.nudge(kitchen, slot, distance)
    :swap(toward) => return placing.swap(kitchen, slot, toward)?.kitchen
    :drop(at) =>
      return placing.drop(kitchen, Kind.range.product(24), :back, Int(at) * inch)?.kitchen
    :widen => {
      if kitchen.unit(slot)?.product.kind != :door_base { return none }
      return placing.exchange(kitchen, slot, Kind.door_base.product(30))
    }
    :shorten(less) => measured.back.resize(240 * inch - Int(less) * 4)
    :corner(choice) => measured.left_corner.base = choice
  }

  placing.refit(kitchen, measured)
}

test "a hood that has its row to itself stays over its own range" (steps: List<(u8, Step)>) {
  own = unit(:range, 36, 42)
  var kitchen = furnished(Room { shape: :left_l, back: Wall { length: 240 * inch } }, back: [
    unit(:door_base, 18, 24),
    own,
    unit(:range, 24, 78),
    unit(:hood, 30, 45),
  ])
  for (pick, step) in steps {
    index = Int(pick) % kitchen.row(:back, :base).units.size
    kitchen = taking(step, kitchen, Slot { side: :back, tier: :base, index }) else continue

    // A shorter wall may have lost the range.
    range = kitchen.row(:back, :base).units.first_where(it => it.product == own.product) else return
    expect kitchen.row(:back, :upper).units.map(it => it.middle()) == [range.middle()]
  }
}

test "a cabinet follows its refrigerator even if that pushes a hood off center" {
  kitchen = furnished(Room { shape: :one_wall }, back: [
    unit(:fridge, 30, 4), unit(:range, 30, 52),
    unit(:over_fridge, 30, 4), unit(:wall, 18, 34), unit(:hood, 30, 52),
  ])
  moved = placing.nudge(kitchen, Slot { side: :back, tier: :base, index: 0 }, 2 * inch)
    else panic("there's room")
  expect moved.row(:back, :upper).units.map(it => it.at / inch) == [6, 36, 54]
  expect warnings.find(moved)
    == [:off_center(:in_row(Slot { side: :back, tier: :upper, index: 2 }))]
}
