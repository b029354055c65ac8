// What's wrong with a kitchen even while its doors are shut.
import ./catalog { Hand, Tier }
import ./countertops { Countertop }
import ./end_panels
import ./end_walls
import ./hoods
import ./inches { inch }
import ./kitchen { Kitchen, Spot }
import ./pieces { Piece }
import ./room { Opening, OpeningKind, Room, Side, has_corner }
import ./space { Block }

// The drain has to come up inside the sink base, with this much room for its trap.
const drain_margin = 3 * inch

// A wall cabinet may hang this far over the edge of a range before it's above a burner.
const range_margin = 2 * inch

// A hood's middle may be this far from its range's.
const hood_margin = inch

// A countertop is long enough to slide off one opening and onto another, so each opening that it
// covers is a warning of its own.
pub type Warning =
  | covers(spot: Spot, opening: OpeningKind)
  | overlaps(first: Spot, second: Spot)
  | in_wall(spot: Spot)
  | off_plumbing(sink: Spot)
  | over_range(cabinet: Spot)
  | off_center(hood: Spot)
  | no_panel(dishwasher: Spot, hand: Hand)
  | countertop_covers(top: Side, wall: Side, opening: Opening)
  | countertop_cuts(top: Side, spot: Spot)
  | corners_left_out(Tier)

// A warning's size is the length that's covered, the area of floor that two things share, or how
// far a hood is off center. It's 1 for what just fits or doesn't: a sink at its plumbing, a panel,
// or a row's corner cabinets.
pub type Sizes = Map<Warning, Int>

pub fn find(kitchen: Kitchen) -> List<Warning> { measure(kitchen).keys() }

// Whether no warning of any kind is new, or has grown.
pub fn are_no_worse(before: Kitchen, after: Kitchen) -> Bool {
  claim every warning: Warning {
    if result and measure(after).get(warning) is some(size) {
      measure(before).get(warning) is some(was) and size <= was
    }
  }

  claim if result {
    every warning in find(after) { find(before).has(warning) }
  }

  has_no_growth(measure(before), measure(after))
}

pub fn are_no_worse_except_hood_centering(before: Kitchen, after: Kitchen) -> Bool {
  has_no_growth(measure_except_hood_centering(before), measure_except_hood_centering(after))
}

fn has_no_growth(known: Sizes, now: Sizes) -> Bool {
  now.all((warning, size) => known.get(warning) is some(was) and size <= was)
}

pub fn measure(kitchen: Kitchen) -> Sizes {
  claim every spot: Spot {
    result.get(:off_center(spot)) == hood_warning_size(kitchen, spot)
  }

  // A row has this warning just when one of its corner cabinets was chosen and isn't there, and it
  // never grows.
  claim every tier: Tier {
    result.get(:corners_left_out(tier))
      == if is_any_corner_missing(kitchen, tier) { some(1) } else { none }
  }

  all = kitchen.placed()
  var found = measure_except_hood_centering(kitchen)
  for index, placed in all {
    invariant every spot: Spot {
      found.get(:off_center(spot))
        == if all[..index].any(it => it.spot == spot) {
          hood_warning_size(kitchen, spot)
        } else {
          none
        }
    }

    found[:off_center(placed.spot)] = hood_warning_size(kitchen, placed.spot) else continue
  }

  found
}

spec fn is_any_corner_missing(kitchen: Kitchen, tier: Tier) -> Bool {
  any hand: Hand {
    has_corner(kitchen.room.shape, hand)
      and kitchen.room.chosen_corner(hand, tier) != :closed
      and kitchen.product(:in_corner(hand, tier))?.kind
        != room.corner_kind(kitchen.room.chosen_corner(hand, tier), tier)
  }
}

// Where there's no range, one place is as bad as another.
fn hood_warning_size(kitchen: Kitchen, spot: Spot) -> Int? {
  if kitchen.product(spot)?.kind != :hood { return none }
  distance = hoods.distance_off_center(kitchen, spot) else return 1
  if distance > hood_margin { distance } else { none }
}

// The order that they're found in is the order that they're shown in.
fn measure_except_hood_centering(kitchen: Kitchen) -> Sizes {
  claim every hood: Spot { not result.has(:off_center(hood)) }
  claim every tier: Tier {
    result.get(:corners_left_out(tier))
      == if kitchen.room.corners_fit(tier) { none } else { some(1) }
  }

  layout = Layout(kitchen)
  var found = Sizes()
  for index, piece in layout.pieces {
    invariant has_no_hood_or_corner(found)

    layout.check_openings(index, edit found)
    layout.check_overlaps(index, edit found)
    layout.check_end_walls(index, edit found)
    layout.check_plumbing(piece, edit found)
    layout.check_burners(piece, edit found)
  }

  check_panels(kitchen, edit found)
  for top in countertops.of(kitchen) {
    invariant has_no_hood_or_corner(found)

    layout.check_top_at_openings(top, edit found)
    layout.check_top_at_pieces(top, edit found)
  }

  check_corners(kitchen.room, edit found)
  found
}

// No other check may stand in for those of the hoods' centering and the corners.
spec fn has_no_hood_or_corner(found: Sizes) -> Bool {
  every warning: Warning {
    if warning is :off_center(_) | :corners_left_out(_) { not found.has(warning) }
  }
}

// `bodies` has each piece's body. Those and the end walls are in the room's frame.
type Layout { room: read Room, pieces: List<Piece>, bodies: List<Block>, end_walls: List<Block> }

fn Layout.new(kitchen: Kitchen) -> Layout {
  all = pieces.of(kitchen)
  bodies = all.map(piece => piece.body.in_room(kitchen.room, piece.side))
  ends = end_walls.of(kitchen.room).map(end => end.block.in_room(kitchen.room, end.side))
  Layout { room: kitchen.room, pieces: all, bodies, end_walls: ends }
}

fn Layout.check_openings(self, index: Size, edit found: Sizes) {
  claim if old has_no_hood_or_corner(found) { has_no_hood_or_corner(found) }

  for (_, opening, length) in covered_openings(@room, @bodies[index]) {
    found.get_or_insert(:covers(@pieces[index].spot, opening.kind), 0) += length
  }
}

// Each pair is checked once, when its later piece is.
fn Layout.check_overlaps(self, index: Size, edit found: Sizes) {
  claim if old has_no_hood_or_corner(found) { has_no_hood_or_corner(found) }

  body = @bodies[index]
  for earlier, other in @bodies[..index] {
    if body.overlaps(other) {
      found[:overlaps(@pieces[earlier].spot, @pieces[index].spot)] = body.area_shared_with(other)
    }
  }
}

fn Layout.check_end_walls(self, index: Size, edit found: Sizes) {
  buried = @end_walls.sum(end => @bodies[index].area_shared_with(end))
  if buried > 0 {
    found.get_or_insert(:in_wall(@pieces[index].spot), 0) += buried
  }
}

fn Layout.check_plumbing(self, piece: Piece, edit found: Sizes) {
  if is_off_plumbing(@room, piece) { found[:off_plumbing(piece.spot)] = 1 }
}

fn Layout.check_burners(self, piece: Piece, edit found: Sizes) {
  overhang = @pieces.sum(other => length_over_burners(piece, other))
  if overhang > 0 { found[:over_range(piece.spot)] = overhang }
}

fn check_panels(kitchen: Kitchen, edit found: Sizes) {
  claim if old has_no_hood_or_corner(found) { has_no_hood_or_corner(found) }

  for (spot, hand) in end_panels.missing(kitchen) { found[:no_panel(spot, hand)] = 1 }
}

fn Layout.check_top_at_openings(self, top: Countertop, edit found: Sizes) {
  claim if old has_no_hood_or_corner(found) { has_no_hood_or_corner(found) }

  for (wall, opening, length) in covered_openings(@room, top.slab().in_room(@room, top.side)) {
    found.get_or_insert(:countertop_covers(top.side, wall, opening), 0) += length
  }
}

fn Layout.check_top_at_pieces(self, top: Countertop, edit found: Sizes) {
  claim if old has_no_hood_or_corner(found) { has_no_hood_or_corner(found) }

  slab = top.slab().in_room(@room, top.side)
  for index, body in @bodies {
    if not slab.overlaps(body) { continue }
    area = slab.area_shared_with(body)
    found.get_or_insert(:countertop_cuts(top.side, @pieces[index].spot), 0) += area
  }
}

fn check_corners(room: Room, edit found: Sizes) {
  for tier in Tier.all {
    if not room.corners_fit(tier) { found[:corners_left_out(tier)] = 1 }
  }
}

// Something in a corner can cover an opening with its side, so every wall is tried. `block` is in
// the room's frame.
fn covered_openings(room: Room, block: Block) -> List<(Side, Opening, Int)> {
  room.shape.sides.flat_map(side => {
    body = block.on_wall(room, side)
    room.wall(side).openings
      .filter(it => body.y.from <= 0 and body.x.overlaps(it.x()) and body.z.overlaps(it.z()))
      .map(it => (side, it, body.x.shared_with(it.x())))
  })
}

fn length_over_burners(upper: Piece, below: Piece) -> Int {
  is_at_risk = upper.tier() == :upper
    and upper.product.kind != :hood
    and below.product.kind == :range
    and upper.side == below.side
  if is_at_risk { upper.body.x.shared_with(below.body.x.inset(range_margin)) } else { 0 }
}

// Until some plumbing has been entered, a sink may go anywhere.
fn is_off_plumbing(room: Room, piece: Piece) -> Bool {
  if piece.product.kind != :sink_base { return false }
  drain = room.wall(piece.side).plumbing
    else return room.shape.sides.any(side => room.wall(side).plumbing is not none)
  inside = piece.body.x.inset(drain_margin)
  not (inside.from <= drain <= inside.to)
}
