// The panels that hold up the countertop beside dishwashers.
import ./catalog { Hand, Tier, base_height }
import ./gaps { Surroundings }
import ./kitchen { Kitchen, Slot, Spot }
import ./room { Side }
import ./space { Block, Extent }
import ./spans

// It's on one `hand` of a `dishwasher`, and `x` is along that one's wall.
pub data EndPanel { dishwasher: Spot, hand: Hand, side: Side, x: Extent }

pub fn EndPanel.block(self) -> Block {
  Block { x: @x, y: Extent(0, Tier.base.depth), z: Extent(0, base_height) }
}

// These are in order of number, and then from left to right.
pub fn of(kitchen: Kitchen) -> List<EndPanel> {
  var found = List<EndPanel>()
  for side in walls_with_dishwashers(kitchen) {
    row = spans.along(kitchen, side, :base)
    for position, span in row {
      :panel(hand) = span.content else continue
      :unit(index, _) =
        row[position - hand.sign()].content else panic("a panel stands against its dishwasher")
      dishwasher = Spot.in_row(Slot { side, tier: :base, index })
      found.push(EndPanel { dishwasher, hand, side, x: Extent(span.from, span.to) })
    }
  }

  found
}

// Returns each side of a dishwasher that needs a panel, and has no room for one.
pub fn missing(kitchen: Kitchen) -> List<(Spot, Hand)> {
  var found = List<(Spot, Hand)>()
  for side in walls_with_dishwashers(kitchen) {
    (row, around) = (spans.along(kitchen, side, :base), Surroundings(kitchen, side, :base))
    for position, span in row {
      :unit(index, product) = span.content else continue
      if product.kind != :dishwasher { continue }
      for hand in Hand.all {
        edge = if hand == :left { span.from } else { span.to }
        next = row.get(position + hand.sign())
        if next?.content != :panel(hand) and around.needs_panel(edge, hand, next) {
          found.push((:in_row(Slot { side, tier: :base, index }), hand))
        }
      }
    }
  }

  found
}

// The search for fixes looks at many kitchens, so no other wall is measured off for this.
fn walls_with_dishwashers(kitchen: Kitchen) -> List<Side> {
  kitchen.room.shape.sides.filter(
    side => kitchen.row(side, :base).units.any(unit => unit.product.kind == :dishwasher)
  )
}
