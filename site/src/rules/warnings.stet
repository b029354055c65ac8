// What's wrong with a kitchen even while its doors are shut.
import ./inches { inch }
import ./kitchen { Kitchen, Spot }
import ./pieces { Piece }
import ./room { OpeningKind, Room }
import ./space { Extent }

// The drain has to come up inside the sink base, with this much room for its trap.
const drain_margin = 3 * inch

// A wall cabinet may hang this far over the edge of a range before it's above a burner.
const range_margin = 2 * inch

pub type Warning =
  | covers(spot: Spot, opening: OpeningKind)
  | overlaps(first: Spot, second: Spot)
  | off_plumbing(sink: Spot)
  | over_range(cabinet: Spot)

pub fn find(kitchen: Kitchen) -> List<Warning> {
  all = pieces.of(kitchen)
  bodies = all.map(piece => piece.body.in_room(kitchen.room, piece.side))
  var found = Set<Warning>()
  for index, piece in all {
    for kind in covered_openings(kitchen.room, piece) { found.add(:covers(piece.spot, kind)) }
    for earlier in 0..index {
      if bodies[earlier].overlaps(bodies[index]) {
        found.add(:overlaps(all[earlier].spot, piece.spot))
      }
    }

    if is_off_plumbing(kitchen.room, piece) { found.add(:off_plumbing(piece.spot)) }
    if all.any(other => hangs_over_burners(piece, other)) { found.add(:over_range(piece.spot)) }
  }

  found.keys()
}

// A cabinet in a corner can cover an opening with its side, so every wall is tried.
fn covered_openings(room: Room, piece: Piece) -> List<OpeningKind> {
  room.shape.sides.flat_map(side => {
    body = piece.body.in_room(room, piece.side).on_wall(room, side)
    room.wall(side).openings
      .filter(
        it => body.y.from <= 0
          and body.x.overlaps(Extent(it.at, it.end()))
          and body.z.overlaps(Extent(it.sill, it.top))
      )
      .map(it => it.kind)
  })
}

fn hangs_over_burners(upper: Piece, below: Piece) -> Bool {
  upper.tier() == :upper
    and upper.product.kind != :hood
    and below.product.kind == :range
    and upper.side == below.side
    and upper.body.x.overlaps(below.body.x.inset(range_margin))
}

// Until some plumbing has been entered, a sink may go anywhere.
fn is_off_plumbing(room: Room, piece: Piece) -> Bool {
  if piece.product.kind != :sink_base { return false }
  drain = room.wall(piece.side).plumbing
    else return room.shape.sides.any(side => room.wall(side).plumbing is not none)
  inside = piece.body.x.inset(drain_margin)
  not (inside.from <= drain <= inside.to)
}
