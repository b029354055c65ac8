// The finished skins for the sides of cabinets that would otherwise show raw.
import ./catalog { Hand, Tier, depth_of, heights_of }
import ./kitchen { Kitchen, Slot, Spot }
import ./pieces { Piece }
import ./room { Side }
import ./space { Extent }
import ./spans { Span }

// It goes on one `hand` of a `cabinet`, and takes no width. `z` is up the wall.
pub data Skin { cabinet: Spot, hand: Hand, z: Extent, depth: Int }

// These are in order of number, and then from left to right.
pub fn of(kitchen: Kitchen) -> List<Skin> {
  all = pieces.of(kitchen)
  Tier.all.flat_map(
    tier => kitchen.room.shape.sides.flat_map(side => in_row(kitchen, all, side, tier))
  )
}

fn in_row(kitchen: Kitchen, all: [Piece], side: Side, tier: Tier) -> List<Skin> {
  (row, on_wall) = (spans.along(kitchen, side, tier), all.filter(piece => piece.side == side))
  var found = List<Skin>()
  for position, span in row {
    // A corner's cabinet has one side in each of its two rows, which faces away from the corner.
    (cabinet, hands): (Spot, List<Hand>) = match span.content {
      :unit(index, _) => (:in_row(Slot { side, tier, index }), [:left, :right])
      :corner(hand) => (:in_corner(hand, tier), [if position == 0 { :right } else { :left }])
      else => continue
    }

    kind = kitchen.product(cabinet)?.kind else continue
    if kind.group == :appliance { continue }
    (bottom, top) = heights_of(kind)
    for hand in hands {
      skin = Skin { cabinet, hand, z: Extent(bottom, top), depth: depth_of(kind) }
      is_hidden = match spans.beside(row, position, hand) {
        some(neighbor) => skin.is_covered_at(neighbor, tier, on_wall)
        none => kitchen.room.ends_at_wall(side, hand)
      }

      if not is_hidden { found.push(skin) }
    }
  }

  found
}

// Whether one thing covers all of it, where the next span of its row begins. That may be a piece of
// the other row, such as a pantry.
fn Skin.is_covered_at(self, neighbor: Span, tier: Tier, on_wall: [Piece]) -> Bool {
  first_eighth = if @hand == :right { neighbor.from } else { neighbor.to - 1 }
  (neighbor.content is :corner(_) and @is_within(Extent(tier.bottom, tier.top), tier.depth))
    or on_wall.any(
      piece => piece.body.x.from <= first_eighth < piece.body.x.to
        and @is_within(piece.body.z, piece.body.y.to)
    )
}

fn Skin.is_within(self, z: Extent, depth: Int) -> Bool {
  z.from <= @z.from and @z.to <= z.to and @depth <= depth
}
