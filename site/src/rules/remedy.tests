import ./catalog { base_height }
import ./collisions { Collision }
import ./fronts { toe_kick }
import ./inches { inch }
import ./room { Room }
import ./samples { furnished, unit }
import ./space { Extent }

const first = Slot { side: :back, tier: :base, index: 0 }
const second = Slot { ..first, index: 1 }

// The door is hinged against the wall.
const door = unit(:door_base, 18, 0)
const neighbor = unit(:door_base, 21, 22)
const far = unit(:drawer_base, 18, 60)

// Each change here is a fix, so it's only the remedy that can be at fault.
fn is_true_of(remedy: Remedy, back: [Unit], right: Unit = far) -> Bool {
  room = Room { shape: :right_l }
  before = furnished(room, back: [door, neighbor], right: [far])
  after = furnished(room, back: back, right: [right])
  fix = Fix.checked(Collision { mover: :in_row(first), target: :wall }, before, after)
    else panic("it's a fix")
  Proposal.checked(remedy, fix) is not none
}

fn filler(from: Int, to: Int) -> Span {
  Span { from: from * inch, to: to * inch, content: :filler(Extent(toe_kick, base_height)) }
}

test "a wider filler is as wide as it says, and beside the piece that slid" {
  slid = [unit(:door_base, 18, 3), neighbor]
  expect is_true_of(:wider_filler(first, filler(0, 3)), slid)
  expect not is_true_of(:wider_filler(first, filler(1, 3)), slid)
  expect not is_true_of(:wider_filler(first, Span { ..filler(0, 3), content: :open }), slid)
  expect not is_true_of(:wider_filler(first, filler(21, 22)), slid)
  expect not is_true_of(:wider_filler(second, filler(0, 3)), slid)
}

test "a wider filler may push a neighbor, but changes no piece and no other wall" {
  (remedy, slid) = (Remedy.wider_filler(first, filler(0, 5)), unit(:door_base, 18, 5))
  expect is_true_of(remedy, [slid, unit(:door_base, 21, 23)])
  expect not is_true_of(remedy, [slid, unit(:door_base, 18, 23)])
  expect not is_true_of(remedy, [slid, unit(:door_base, 21, 23, hinge: :right)])
  expect not is_true_of(remedy, [unit(:door_base, 15, 5), neighbor])
  expect not is_true_of(remedy, [slid, unit(:door_base, 21, 23)], right: unit(:drawer_base, 18, 61))
}

test "a narrower cabinet is the one that's named, and no other" {
  (remedy, narrowed) = (Remedy.narrower_cabinet(first, filler(0, 3)), unit(:door_base, 15, 3))
  expect is_true_of(remedy, [narrowed, neighbor])
  expect not is_true_of(remedy, [narrowed, unit(:door_base, 18, 22)])
  expect not is_true_of(remedy, [unit(:door_base, 18, 3), neighbor])
  expect not is_true_of(remedy, [unit(:door_base, 15, 3, hinge: :right), neighbor])
  expect not is_true_of(:narrower_cabinet(second, filler(0, 3)), [narrowed, neighbor])

  // This filler was there already.
  expect not is_true_of(:narrower_cabinet(first, filler(18, 22)), [narrowed, neighbor])
}

test "the other hinge changes that hinge and nothing else" {
  (remedy, rehinged) = (Remedy.other_hinge(first), unit(:door_base, 18, 0, hinge: :right))
  expect is_true_of(remedy, [rehinged, neighbor])
  expect not is_true_of(remedy, [rehinged, unit(:door_base, 21, 23)])
  expect not is_true_of(remedy, [rehinged, unit(:door_base, 21, 22, hinge: :right)])
  expect not is_true_of(remedy, [unit(:door_base, 18, 1, hinge: :right), neighbor])
  expect not is_true_of(remedy, [unit(:door_base, 15, 0, hinge: :right), neighbor])
  expect not is_true_of(:other_hinge(second), [rehinged, neighbor])
}
