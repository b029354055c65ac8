// Kitchens to start from.
import ./catalog { Hand, Kind }
import ./inches { inch }
import ./kitchen { Kitchen, Style }
import ./room { Corners, Opening, Room, Side, Wall }
import ./row { Row, Unit }

// The lengths that these helpers take are in whole inches.
pub fn unit(kind: Kind, size: Int, at: Int, hinge: Hand = :left) -> Unit {
  Unit { product: kind.product(size, hinge: hinge), at: at * inch }
}

pub fn window(at: Int, width: Int) -> Opening {
  Opening { kind: :window, at: at * inch, width: width * inch, sill: 42 * inch, top: 82 * inch }
}

pub fn doorway(at: Int, width: Int) -> Opening {
  Opening { ..window(at, width), kind: :doorway, sill: 0 }
}

// Each wall's units may be of both tiers, with each tier's in order from left to right.
pub fn furnished(room: Room, left: [Unit] = [], back: [Unit] = [], right: [Unit] = []) -> Kitchen {
  with_wall(with_wall(with_wall(Kitchen(room), :left, left), :back, back), :right, right)
}

fn with_wall(take kitchen: Kitchen, side: Side, units: [Unit]) -> Kitchen {
  for tier in catalog.Tier.all {
    wishes = units.filter(it => it.product.kind.tier == tier)
    packed = Row.pack(kitchen.room.bounds(side, tier), wishes) else panic("a sample has to fit")
    kitchen = kitchen.with_row(side, tier, packed)
  }

  kitchen
}

// Whether it's just as the Kitchen menu would give it again, and so has none of anyone's work in
// it.
pub fn is_untouched(kitchen: Kitchen) -> Bool {
  [empty_room(), family_u(), apartment_l(), narrow_galley()].has(kitchen)
}

pub fn empty_room() -> Kitchen { Kitchen(Room { shape: :left_l }) }

// This is the first thing that a visitor sees. It has a gap to fill, and its right corner is too
// tight.
pub fn family_u() -> Kitchen {
  room = Room {
    shape: :u,
    left: Wall { length: 113 * inch, open_ends: [:left] },
    back: Wall { length: 152 * inch, openings: [window(48, 40)], plumbing: 68 * inch },
    right: Wall { length: 104 * inch },
    left_corner: Corners { base: :susan, upper: :susan },
    right_corner: Corners { base: :closed, upper: :susan },
  }

  furnished(
    room,
    left: [
      unit(:fridge, 36, 20), unit(:door_base, 21, 56, hinge: :right),
      unit(:over_fridge, 36, 20), unit(:wall, 30, 59),
    ],
    back: [
      unit(:trash_base, 15, 36), unit(:sink_base, 33, 51), unit(:dishwasher, 24, 84),
      unit(:drawer_base, 18, 108),
      unit(:wall, 21, 24), unit(:glass_wall, 36, 92),
    ],
    right: [
      unit(:drawer_base, 21, 26), unit(:range, 30, 47), unit(:door_base, 24, 77),
      unit(:wall, 21, 26), unit(:hood, 30, 47), unit(:wall, 27, 77),
    ],
  )
}

pub fn apartment_l() -> Kitchen {
  room = Room {
    shape: :left_l,
    left: Wall { length: 92 * inch, open_ends: [:left] },
    back: Wall { length: 139 * inch, openings: [window(51, 36)], plumbing: 69 * inch },
    left_corner: Corners { base: :closed, upper: :blind },
  }

  var kitchen = furnished(
    room,
    left: [
      unit(:drawer_base, 21, 5), unit(:range, 30, 26), unit(:door_base, 12, 56),
      unit(:wall, 18, 8), unit(:hood, 30, 26), unit(:wall, 21, 56),
    ],
    back: [
      unit(:dishwasher, 24, 27), unit(:sink_base, 36, 51), unit(:drawer_base, 21, 87),
      unit(:fridge, 30, 108, hinge: :right),
      unit(:wall, 18, 30, hinge: :right), unit(:wall, 18, 90), unit(:over_fridge, 30, 108),
    ],
  )
  kitchen.style = Style { handle: :knob, finish: :harbor }
  kitchen
}

pub fn narrow_galley() -> Kitchen {
  room = Room {
    shape: :galley,
    left: Wall { length: 120 * inch, openings: [window(42, 36)], plumbing: 60 * inch },
    back: Wall { length: 96 * inch },
    right: Wall { length: 120 * inch },
  }

  var kitchen = furnished(
    room,
    left: [
      unit(:trash_base, 18, 3), unit(:dishwasher, 24, 21), unit(:sink_base, 30, 45),
      unit(:drawer_base, 24, 75), unit(:pantry, 18, 99, hinge: :right),
      unit(:glass_wall, 36, 3), unit(:wall, 18, 81),
    ],
    right: [
      unit(:door_base, 27, 3), unit(:range, 30, 30), unit(:drawer_base, 24, 60),
      unit(:fridge, 33, 84, hinge: :right),
      unit(:wall, 27, 3), unit(:hood, 30, 30), unit(:wall, 21, 60), unit(:over_fridge, 33, 84),
    ],
  )
  kitchen.style = Style { handle: :edge, finish: :oak }
  kitchen
}
