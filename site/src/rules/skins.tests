import ./helpers {
  after_dishwasher, along_wall, crowded, dishwasher_run, unit_at, windows_at_fillers,
}
import ./inches { figure, inch }
import ./room { Corner, Corners, Room }
import ./row { Unit }
import ./samples { furnished, unit }
import ./fillers

fn described(kitchen: Kitchen) -> List<Text> {
  of(kitchen).map(skin => {
    index = kitchen.placed().find_where(it => it.spot == skin.cabinet) else panic("it's placed")
    "#{index + 1} {skin.hand.name} {figure(skin.z.size())} by {figure(skin.depth)}"
  })
}

test "the sample's base cabinets are all hidden, and some of its wall cabinets aren't" {
  expect described(samples.family_u()) == [
    "#11 left 12 by 24", "#11 right 12 by 24", "#12 left 30 by 12", "#14 right 30 by 12",
    "#15 left 30 by 12", "#17 right 30 by 12", "#19 left 30 by 12",
  ]
}

test "a dishwasher hides a side across a filler, but not across an open gap" {
  (others, expected) = each<(List<Unit>, List<Text>)>(
    ([], []),
    ([unit(:door_base, 24, 72)], ["#3 left 34½ by 24", "#3 right 34½ by 24"]),
    ([unit_at(:door_base, 24, "71⅞")], ["#3 right 34½ by 24"]),
  )
  expect described(after_dishwasher(others)) == expected
}

test "a pantry hides its neighbors' sides, and they don't hide its own" {
  kitchen = along_wall("144", [unit(:pantry, 24, 3), unit(:door_base, 24, 27), unit(:wall, 24, 30)])
  expect described(kitchen) == ["#1 right 84 by 24", "#2 right 34½ by 24", "#3 right 30 by 12"]
}

test "a corner cabinet has a side on each wall" {
  corner = Corners { base: each(Corner.susan, Corner.blind) }
  room = Room { shape: each(:left_l, :right_l), left_corner: corner, right_corner: corner }
  expect described(furnished(room)) == ["#1 left 34½ by 24", "#1 right 34½ by 24"]
}

test "a corner hides only what's as low and as shallow as its row" {
  kitchen = furnished(Room { shape: :left_l }, left: [unit(:over_fridge, 24, 72)], back: [
    unit(:pantry, 18, 24), unit(:wall, 18, 42),
  ])
  expect described(kitchen) == [
    "#1 left 84 by 24", "#1 right 84 by 24", "#2 left 12 by 24", "#2 right 12 by 24",
    "#3 right 30 by 12",
  ]
}

// Something along a wall that could hide a side, and the cabinet that it is, if it's one.
data Mass { x: Extent, z: Extent, depth: Int, cabinet: Spot? = none, hands: List<Hand> = [] }

fn masses(kitchen: Kitchen, side: Side) -> List<Mass> {
  length: Int = kitchen.room.wall(side).length
  var found = pieces.of(kitchen)
    .filter(it => it.side == side and it.spot is :in_row(_))
    .map(it => Mass {
      x: it.body.x,
      z: it.body.z,
      depth: it.body.y.to,
      cabinet: if it.product.kind is :dishwasher | :range | :fridge | :hood {
        none
      } else {
        it.spot
      },
      hands: [:left, :right],
    })

  for end in Hand.all {
    if kitchen.room.ends_at_wall(side, end) {
      x = if end == :left { Extent(-1, 0) } else { Extent(length, length + 1) }
      found.push(Mass { x, z: Extent(0, 96 * inch), depth: 24 * inch })
    }

    hand = kitchen.room.corner_at(side, end) else continue
    for tier in Tier.all {
      bounds = kitchen.room.bounds(side, tier)
      found.push(Mass {
        x: if end == :left { Extent(0, bounds.from) } else { Extent(bounds.to, length) },
        z: Extent(tier.bottom, tier.top),
        depth: tier.depth,
        cabinet: kitchen.room.corner_product(hand, tier).map(_ => Spot.in_corner(hand, tier)),
        hands: [end.opposite()],
      })
    }
  }

  found
}

// Steps out from each side of each cabinet, over any filler, and looks at all that's there.
fn walk(kitchen: Kitchen) -> List<Skin> {
  var found = List<Skin>()
  for side in kitchen.room.shape.sides {
    all = masses(kitchen, side)
    for mass in all {
      cabinet = mass.cabinet else continue
      strips = fillers.of(kitchen)
        .filter(it => it.side == side and it.tier == kitchen.product(cabinet)?.kind.tier)
      for hand in mass.hands {
        var at = if hand == :left { mass.x.from - 1 } else { mass.x.to }
        while strips.any(it => it.x.from <= at < it.x.to) { at += hand.sign() }
        covers = all.filter(it => it.x.from <= at < it.x.to and it.depth >= mass.depth)
        if not covers.any(it => it.z.shared_with(mass.z) == mass.z.size()) {
          found.push(Skin { cabinet, hand, z: mass.z, depth: mass.depth })
        }
      }
    }
  }

  found
}

test "the skins are those that a walk round the cabinets finds" (seed: u32) {
  kitchen = each(crowded(seed), dishwasher_run(seed), windows_at_fillers(seed))
  spots = kitchen.placed().map(it => it.spot)
  expect of(kitchen)
    == walk(kitchen).sorted_by(it => (spots.find(it.cabinet) else -1, Int(it.hand)))
}
