import ./helpers { crowded }
import ./inches { inch }
import ./kitchen { Handle }
import ./room { Corners, Wall }
import ./row { Unit }
import ./samples { furnished, unit }
import ./survey { Survey }

fn described(kitchen: Kitchen) -> List<Text> {
  find(kitchen).map(collision => {
    target = if collision.target is :cabinet(spot) { code_at(kitchen, spot) } else { "wall" }
    "{code_at(kitchen, collision.mover)} hits {target}"
  })
}

fn code_at(kitchen: Kitchen, spot: Spot) -> Text { kitchen.product(spot)?.code() else "nothing" }

// Two drawer bases meet at a closed corner, each with a filler of so many inches.
fn drawers_at_corner(left_filler: Int, back_filler: Int, handle: Handle = :bar) -> Kitchen {
  var kitchen = furnished(
    Room { shape: :left_l },
    left: [unit(:drawer_base, 18, 66 - left_filler)],
    back: [unit(:drawer_base, 24, 24 + back_filler)],
  )
  kitchen.style.handle = handle
  kitchen
}

test "a drawer has to clear the other wall's fronts and handles" {
  // A front is ¾ inch thick, and a bar pull stands 1½ beyond it.
  expect described(drawers_at_corner(2, 2)) == ["DB18 hits DB24", "DB24 hits DB18"]
  expect described(drawers_at_corner(3, 2)) == ["DB24 hits DB18"]
  expect described(drawers_at_corner(2, 3)) == ["DB18 hits DB24"]
  expect described(drawers_at_corner(3, 3)) == []
  expect described(drawers_at_corner(2, 2, handle: :knob)) == []
}

test "a 3 inch filler isn't enough to get a dishwasher past an oven's handle" {
  kitchen = furnished(Room { shape: :right_l }, back: [unit(:dishwasher, 24, 93)], right: [
    unit(:range, 30, 27),
  ])
  expect described(kitchen) == ["DW24 hits RG30"]
}

test "a door hits the wall that it's hinged against, unless the run's end is open" {
  hinged_left = [unit(:wall, 18, 0)]
  expect described(furnished(Room { shape: :one_wall }, back: hinged_left)) == ["W1830L hits wall"]
  open_ended = Room { shape: :one_wall, back: Wall { length: 800, open_ends: [:left] } }
  expect described(furnished(open_ended, back: hinged_left)) == []
  expect described(furnished(open_ended, back: [unit(:wall, 18, 82, hinge: :right)]))
    == ["W1830R hits wall"]
}

test "a wall cabinet's door hits the side of a pantry" {
  kitchen = furnished(Room { shape: :one_wall }, back: [unit(:pantry, 18, 20), unit(:wall, 12, 38)])
  expect described(kitchen) == ["W1230L hits U1884L"]
}

test "a dishwasher's door reaches across a narrow aisle" {
  (width, expected) = each((78, "DW24 hits B24"), (82, ""))
  room = Room { shape: :galley, back: Wall { length: width * inch } }
  kitchen = furnished(room, left: [unit(:dishwasher, 24, 20)], right: [unit(:door_base, 24, 64)])
  expect described(kitchen).join(", ") == expected
}

test "a corner cabinet's handle is in the way too" {
  room = Room { shape: :left_l, left_corner: Corners { base: :blind } }
  expect described(furnished(room, left: [unit(:drawer_base, 18, 65)])) == ["DB18 hits BBC45L"]
}

test "a door hits the wall that another run ends at" {
  // The dishwasher's door reaches 54½ inches out, and the end wall comes 34 inches across.
  (length, at, expected) = each((54, 33, "DW24 hits wall"), (55, 33, ""), (54, 34, ""))
  room = Room { shape: :left_l, left: Wall { length: length * inch } }
  expect described(furnished(room, back: [unit(:dishwasher, 24, at)])).join(", ") == expected
}

test "a door hits the countertop over a filler" {
  room = Room { shape: :left_l }
  kitchen = furnished(room, left: [unit(:pantry, 15, 69)], back: [unit(:drawer_base, 18, 32)])
  expect described(kitchen) == ["U1584L hits DB18"]
  expect hits(kitchen).map(hit => hit.part) == [:countertop]
}

test "a door hits the countertop over a filler in the right corner too" {
  kitchen = furnished(Room { shape: :right_l }, back: [unit(:drawer_base, 18, 94)], right: [
    unit(:pantry, 15, 24, hinge: :right),
  ])
  expect described(kitchen) == ["U1584R hits DB18"]
}

test "a handle hits the next wall's filler" {
  room = Room { shape: :left_l }
  kitchen = furnished(room, left: [Unit { ..unit(:wall, 30, 0), at: 57 * inch + 2 }], back: [
    unit(:wall, 9, 13),
  ])
  expect hits(kitchen)
      .filter(hit => code_at(kitchen, hit.collision.mover) == "W930L")
      .map(hit => hit.part)
    == [:filler]
}

test "a door's handle hits a dishwasher's panel, which counts as the dishwasher" {
  // The handle ends up 41⅜ inches from the left wall, and the panel starts ¾ before its dishwasher.
  (at, expected) = each((42, "DW24"), (43, ""))
  kitchen = furnished(
    Room { shape: :left_l },
    left: [unit(:door_base, 18, 66, hinge: :right)],
    back: [unit(:dishwasher, 24, at)],
  )
  targets = hits(kitchen).filter(hit => hit.part == :panel).map(hit => hit.collision.target)
  expect targets
      .map(it => if it is :cabinet(spot) { code_at(kitchen, spot) } else { "wall" })
      .join(" ")
    == expected
}

test "the page, the fixes and the search all see the same collisions" (seed: u32) {
  kitchen = crowded(seed)
  found = find(kitchen)
  expect Survey(kitchen).first_contacts().map(jam => jam.collision) == found
  spots = kitchen.placed().map(it => it.spot)
  mover = spots.get(Int(seed) % max(1, spots.size)) else return
  for target in spots.map(spot => Target.cabinet(spot)) + [Target.wall] {
    collision = Collision { mover, target }
    expect collision.happens_in(kitchen) == found.has(collision)
  }
}
