import ./catalog { Tier }
import ./kitchen { Slot }
import ./room { Corners, Wall }
import ./samples { doorway, furnished, unit, window }

fn first_on_back(tier: Tier) -> Spot { :in_row(Slot { side: :back, tier, index: 0 }) }

test "the samples have nothing to warn of" {
  expect find(each(samples.family_u(), samples.apartment_l(), samples.narrow_galley())) == []
}

test "a base cabinet fits under a window, but a pantry doesn't" {
  room = Room { shape: :one_wall, back: Wall { length: 800, openings: [window(30, 30)] } }
  expect find(furnished(room, back: [unit(:door_base, 18, 30), unit(:wall, 18, 12)])) == []
  expect find(furnished(room, back: [unit(:pantry, 18, 13)]))
    == [:covers(first_on_back(:base), :window)]
}

test "a blind corner cabinet can cover a doorway in the other wall" {
  left = Wall { length: 100 * inch, openings: [doorway(50, 36)] }
  room = Room { shape: :left_l, left, left_corner: Corners { base: :blind } }
  expect find(furnished(room)) == [
    :covers(:in_corner(:left, :base), :doorway),
    :countertop_covers(:back, :left, doorway(50, 36)),
  ]
}

test "only a short cabinet fits over a refrigerator" {
  room = Room { shape: :one_wall }
  expect find(furnished(room, back: [unit(:fridge, 36, 10), unit(:over_fridge, 36, 10)])) == []
  expect find(furnished(room, back: [unit(:fridge, 36, 10), unit(:wall, 36, 45)]))
    == [:overlaps(first_on_back(:base), first_on_back(:upper))]
}

test "the drain has to be well inside the sink base" {
  (at, count) = each((22, 1), (23, 0), (47, 0), (48, 1))
  room = Room { shape: :left_l, left: Wall { length: 120 * inch, plumbing: 50 * inch } }
  expect find(furnished(room, left: [unit(:sink_base, 30, at)])).size == count
  expect find(furnished(room, back: [unit(:sink_base, 30, 35)]))
    == [:off_plumbing(first_on_back(:base))]
}

test "only a hood belongs over a range" {
  room = Room { shape: :one_wall }
  expect find(furnished(room, back: [
    unit(:range, 30, 20), unit(:wall, 18, 4), unit(:hood, 30, 22),
  ])) == [:off_center(:in_row(Slot { side: :back, tier: :upper, index: 1 }))]
  expect find(furnished(room, back: [unit(:range, 30, 20), unit(:wall, 18, 5)]))
    == [:over_range(first_on_back(:upper))]
}

test "pieces on two walls can overlap at their corner" {
  kitchen = furnished(Room { shape: :right_l }, back: [unit(:door_base, 18, 102)], right: [
    unit(:range, 30, 24),
  ])
  expect find(kitchen)
    == [:countertop_cuts(:back, :in_row(Slot { side: :right, tier: :base, index: 0 }))]
  deeper = furnished(Room { shape: :right_l }, back: [unit(:fridge, 30, 90)], right: [
    unit(:range, 30, 24),
  ])
  expect find(deeper)
    == [:overlaps(first_on_back(:base), :in_row(Slot { side: :right, tier: :base, index: 0 }))]
}

// A fix's claims share these sizes with its check.
test "each warning has its size" {
  back = Wall { length: 144 * inch, openings: [window(70, 12), window(100, 12)] }
  sizes = measure(furnished(Room { shape: :one_wall, back }, back: [
    unit(:pantry, 18, 0), unit(:range, 30, 30),
    unit(:wall, 12, 16), unit(:wall, 12, 53), unit(:wall, 24, 79),
  ]))
  expect sizes.values() == [2 * inch * 12 * inch, 5 * inch, 6 * inch]
}

test "a hood's warning grows with its distance from the nearest range on its own wall" {
  (at, size) =
    each<(Int, Int?)>((31, none), (28, 2 * inch), (50, 20 * inch), (87, 3 * inch), (89, none))
  kitchen = furnished(Room { shape: :left_l }, left: [unit(:hood, 30, at / 2)], back: [
    unit(:range, 30, 30),
    unit(:range, 24, 93),
    unit(:hood, 30, at),
  ])
  sizes = measure(kitchen)
  expect sizes.get(:off_center(first_on_back(:upper))) == size
  expect sizes.get(:off_center(:in_row(Slot { side: :left, tier: :upper, index: 0 }))) == 1
}

test "an overhang can cover a low window" {
  (at, size) = each<(Int, Int?)>((24, inch), (25, none))
  low = Opening { ..window(at, 30), sill: 35 * inch }
  room = Room { shape: :one_wall, back: Wall { length: 144 * inch, openings: [low] } }
  sizes = measure(furnished(room, back: [unit(:drawer_base, 24, 0)]))
  expect sizes.get(:countertop_covers(:back, :back, low)) == size
}
