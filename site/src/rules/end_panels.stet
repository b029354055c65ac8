// The panels that hold up the countertop beside dishwashers.
import ./catalog { Hand, Tier, base_height }
import ./kitchen { Kitchen, Slot, Spot }
import ./room { Side }
import ./space { Block, Extent }
import ./spans { Span }

// It's on one `hand` of a `dishwasher`, and `x` is along that one's wall.
pub data EndPanel { dishwasher: Spot, hand: Hand, side: Side, x: Extent }

pub fn EndPanel.block(self) -> Block {
  Block { x: @x, y: Extent(0, Tier.base.depth), z: Extent(0, base_height) }
}

// These are in order of number, and then from left to right.
pub fn of(kitchen: Kitchen) -> List<EndPanel> {
  var found = List<EndPanel>()
  for side in walls_with_dishwashers(kitchen) {
    row = spans.along(kitchen, side, :base)
    for position, span in row {
      :panel(hand) = span.content else continue
      :unit(index, _) =
        row[position - hand.sign()].content else panic("a panel stands against its dishwasher")
      dishwasher = Spot.in_row(Slot { side, tier: :base, index })
      found.push(EndPanel { dishwasher, hand, side, x: Extent(span.from, span.to) })
    }
  }

  found
}

// Returns each side of a dishwasher that needs a panel, and has no room for one.
pub fn missing(kitchen: Kitchen) -> List<(Spot, Hand)> {
  var found = List<(Spot, Hand)>()
  for side in walls_with_dishwashers(kitchen) {
    row = spans.along(kitchen, side, :base)
    for position, span in row {
      :unit(index, product) = span.content else continue
      if product.kind != :dishwasher { continue }
      for hand in Hand.all {
        is_held_up = match spans.beside(row, position, hand) {
          some(neighbor) => holds_up_a_top(neighbor)
          none => kitchen.room.ends_at_wall(side, hand)
        }

        if not is_held_up {
          found.push((:in_row(Slot { side, tier: :base, index }), hand))
        }
      }
    }
  }

  found
}

fn holds_up_a_top(neighbor: Span) -> Bool {
  match neighbor.content {
    :unit(_, product) => product.kind.group != :appliance or product.kind == :dishwasher
    :corner(_) | :panel(_) => true
    :filler | :open | :blocked(_) => false
  }
}

// The search for fixes looks at many kitchens, so no other wall is measured off for this.
fn walls_with_dishwashers(kitchen: Kitchen) -> List<Side> {
  kitchen.room.shape.sides.filter(
    side => kitchen.row(side, :base).units.any(unit => unit.product.kind == :dishwasher)
  )
}
