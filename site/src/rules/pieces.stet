// The kitchen as solid shapes. Both the collision check and the drawings are made from these.
import ./catalog { Hand, Product, Tier, depth_of, heights_of }
import ./fronts { Front }
import ./kitchen { Handle, Kitchen, Placed, Slot, Spot }
import ./room { Side }
import ./space { Block, Extent }

// A cabinet or an appliance, in its wall's frame. A lazy Susan has a piece on each of its two
// walls. `number` is what the drawings and the order list call it.
pub data Piece {
  spot: Spot,
  number: Int,
  product: Product,
  side: Side,
  body: Block,
  fronts: List<Front>,
}

pub fn Piece.tier(self) -> Tier { @product.kind.tier }

// This is false only for the second piece of a lazy Susan.
pub fn Piece.is_main(self) -> Bool { @spot is :in_row(_) or @side == :back }

pub spec fn Piece.is_well_hung(self) -> Bool {
  every front in @fronts { front.hangs_within(@body.x) }
}

pub fn of(kitchen: Kitchen) -> List<Piece> {
  // The door check relies on this to rule most of the room out.
  claim every piece in result {
    if piece.product.kind.widths().has(piece.product.width) { piece.is_well_hung() }
  }

  var found = List<Piece>()
  for index, placed in kitchen.placed() {
    for (side, x, hinge) in footprints(kitchen, placed) {
      body = body_of(placed.product, x)
      found.push(Piece {
        spot: placed.spot,
        number: index + 1,
        product: placed.product,
        side,
        body,
        fronts: fronts.of(Product { ..placed.product, hinge }, body, kitchen.style.handle),
      })
    }
  }

  found
}

// Returns a product as it would be at the left end of an empty wall.
pub fn alone(product: Product, handle: Handle) -> Piece {
  body = body_of(product, Extent(0, product.width))
  slot = Slot { side: :back, tier: product.kind.tier, index: 0 }
  Piece {
    spot: :in_row(slot),
    number: 1,
    product,
    side: :back,
    body,
    fronts: fronts.of(product, body, handle),
  }
}

fn body_of(product: Product, x: Extent) -> Block {
  (bottom, top) = heights_of(product.kind)
  Block { x, y: Extent(0, depth_of(product.kind)), z: Extent(bottom, top) }
}

// Returns each wall that something stands against, where along that wall, and which way round.
fn footprints(kitchen: Kitchen, placed: Placed) -> List<(Side, Extent, Hand)> {
  width: Int = placed.product.width
  match placed.spot {
    :in_row(slot) => {
      unit = kitchen.unit(slot) else panic("a placed unit is in its slot")
      [(slot.side, Extent(unit.at, unit.end()), unit.product.hinge)]
    }
    :in_corner(hand, tier) => {
      (main, leg) = (Extent(0, width), Extent(tier.depth, width))
      both: List<(Side, Extent, Hand)> = match hand {
        :left => [(:back, main, :left), (:left, leg.short_of(kitchen.room.left.length), :right)]
        :right => [(:back, main.short_of(kitchen.room.back.length), :right), (:right, leg, :left)]
      }

      if kitchen.room.corner(hand, tier) == :susan { both } else { both[..1] }
    }
  }
}
