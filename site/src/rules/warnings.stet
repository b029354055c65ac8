// What's wrong with a kitchen even while its doors are shut.
import ./catalog { Hand, Tier }
import ./countertops
import ./end_panels
import ./end_walls
import ./hoods
import ./inches { inch }
import ./kitchen { Kitchen, Spot }
import ./pieces { Piece }
import ./room { Opening, OpeningKind, Room, Side, has_corner }
import ./space { Block }

// The drain has to come up inside the sink base, with this much room for its trap.
const drain_margin = 3 * inch

// A wall cabinet may hang this far over the edge of a range before it's above a burner.
const range_margin = 2 * inch

// A hood's middle may be this far from its range's.
const hood_margin = inch

// A countertop is long enough to slide off one opening and onto another, so each opening that it
// covers is a warning of its own.
pub type Warning =
  | covers(spot: Spot, opening: OpeningKind)
  | overlaps(first: Spot, second: Spot)
  | in_wall(spot: Spot)
  | off_plumbing(sink: Spot)
  | over_range(cabinet: Spot)
  | off_center(hood: Spot)
  | no_panel(dishwasher: Spot, hand: Hand)
  | countertop_covers(top: Side, wall: Side, opening: Opening)
  | countertop_cuts(top: Side, spot: Spot)
  | corners_left_out(Tier)

pub fn find(kitchen: Kitchen) -> List<Warning> { measure(kitchen).keys() }

pub fn are_no_worse(before: Kitchen, after: Kitchen) -> Bool {
  claim every warning: Warning {
    if result and measure(after).get(warning) is some(size) {
      measure(before).get(warning) is some(was) and size <= was
    }
  }

  claim if result {
    every warning in find(after) { find(before).has(warning) }
  }

  has_no_growth(measure(before), measure(after))
}

// Like `are_no_worse`, but a hood may have gone further off center.
pub fn fits_no_worse(before: Kitchen, after: Kitchen) -> Bool {
  has_no_growth(misfits(before), misfits(after))
}

fn has_no_growth(known: Map<Warning, Int>, now: Map<Warning, Int>) -> Bool {
  now.all((warning, size) => known.get(warning) is some(was) and size <= was)
}

// Returns each warning with its size.
pub fn measure(kitchen: Kitchen) -> Map<Warning, Int> {
  claim every spot: Spot {
    result.get(:off_center(spot)) == hood_warning_size(kitchen, spot)
  }

  // A row has this warning just when one of its corner cabinets was chosen and isn't there, and it
  // never grows.
  claim every tier: Tier {
    result.get(:corners_left_out(tier))
      == if is_any_corner_missing(kitchen, tier) { some(1) } else { none }
  }

  all = kitchen.placed()
  var found = misfits(kitchen)
  for index, placed in all {
    invariant every spot: Spot {
      found.get(:off_center(spot))
        == if all[..index].any(it => it.spot == spot) {
          hood_warning_size(kitchen, spot)
        } else {
          none
        }
    }

    found[:off_center(placed.spot)] = hood_warning_size(kitchen, placed.spot) else continue
  }

  found
}

spec fn is_any_corner_missing(kitchen: Kitchen, tier: Tier) -> Bool {
  any hand: Hand {
    has_corner(kitchen.room.shape, hand)
      and kitchen.room.chosen_corner(hand, tier) != :closed
      and kitchen.product(:in_corner(hand, tier))?.kind
        != room.corner_kind(kitchen.room.chosen_corner(hand, tier), tier)
  }
}

// Where there's no range, one place is as bad as another.
fn hood_warning_size(kitchen: Kitchen, spot: Spot) -> Int? {
  if kitchen.product(spot)?.kind != :hood { return none }
  distance = hoods.distance_off_center(kitchen, spot) else return 1
  if distance > hood_margin { distance } else { none }
}

// Returns all the other warnings. A size is the length that's covered, or the area of floor that
// two things share. A sink is just on its plumbing or off it, and a panel or a row's corner
// cabinets just fit or don't.
fn misfits(kitchen: Kitchen) -> Map<Warning, Int> {
  claim every hood: Spot { not result.has(:off_center(hood)) }
  claim every tier: Tier {
    result.get(:corners_left_out(tier))
      == if kitchen.room.corners_fit(tier) { none } else { some(1) }
  }

  all = pieces.of(kitchen)
  bodies = all.map(piece => piece.body.in_room(kitchen.room, piece.side))
  ends = end_walls.of(kitchen.room).map(end => end.block.in_room(kitchen.room, end.side))
  var found = Map<Warning, Int>()
  for index, piece in all {
    body = bodies[index]
    for (_, opening, length) in covered_openings(kitchen.room, body) {
      found.get_or_insert(:covers(piece.spot, opening.kind), 0) += length
    }

    for earlier, other in bodies[..index] {
      if body.overlaps(other) {
        found[:overlaps(all[earlier].spot, piece.spot)] = body.area_shared_with(other)
      }
    }

    buried = ends.sum(end => body.area_shared_with(end))
    if buried > 0 { found.get_or_insert(:in_wall(piece.spot), 0) += buried }
    if is_off_plumbing(kitchen.room, piece) { found[:off_plumbing(piece.spot)] = 1 }
    overhang = all.sum(other => length_over_burners(piece, other))
    if overhang > 0 { found[:over_range(piece.spot)] = overhang }
  }

  for (spot, hand) in end_panels.missing(kitchen) { found[:no_panel(spot, hand)] = 1 }
  for top in countertops.of(kitchen) {
    slab = top.slab().in_room(kitchen.room, top.side)
    for (wall, opening, length) in covered_openings(kitchen.room, slab) {
      found.get_or_insert(:countertop_covers(top.side, wall, opening), 0) += length
    }

    for index, body in bodies {
      if not slab.overlaps(body) { continue }
      area = slab.area_shared_with(body)
      found.get_or_insert(:countertop_cuts(top.side, all[index].spot), 0) += area
    }
  }

  prove every tier: Tier { not found.has(:corners_left_out(tier)) }
  for tier in Tier.all {
    if not kitchen.room.corners_fit(tier) { found[:corners_left_out(tier)] = 1 }
  }

  found
}

// Something in a corner can cover an opening with its side, so every wall is tried. `block` is in
// the room's frame.
fn covered_openings(room: Room, block: Block) -> List<(Side, Opening, Int)> {
  room.shape.sides.flat_map(side => {
    body = block.on_wall(room, side)
    room.wall(side).openings
      .filter(it => body.y.from <= 0 and body.x.overlaps(it.x()) and body.z.overlaps(it.z()))
      .map(it => (side, it, body.x.shared_with(it.x())))
  })
}

fn length_over_burners(upper: Piece, below: Piece) -> Int {
  is_at_risk = upper.tier() == :upper
    and upper.product.kind != :hood
    and below.product.kind == :range
    and upper.side == below.side
  if is_at_risk { upper.body.x.shared_with(below.body.x.inset(range_margin)) } else { 0 }
}

// Until some plumbing has been entered, a sink may go anywhere.
fn is_off_plumbing(room: Room, piece: Piece) -> Bool {
  if piece.product.kind != :sink_base { return false }
  drain = room.wall(piece.side).plumbing
    else return room.shape.sides.any(side => room.wall(side).plumbing is not none)
  inside = piece.body.x.inset(drain_margin)
  not (inside.from <= drain <= inside.to)
}
