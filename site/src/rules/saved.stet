// Reads a kitchen that was saved, and that may since have been edited by hand.
import json
import ./catalog { Product, Tier }
import ./kitchen { Kitchen }
import ./room { Side, Wall }

// Decoding checks the types' own rules, such as that no units overlap. The rest are checked here.
pub fn read(text: Str) -> Kitchen? {
  kitchen = try json.try_decode<Kitchen>(text)
  for side in Side.all {
    if not holds_its_fixtures(kitchen.room.wall(side)) { return none }
    for tier in Tier.all {
      if not kitchen.row(side, tier).units.all(unit => is_stocked(unit.product, tier)) {
        return none
      }
    }
  }

  kitchen
}

fn holds_its_fixtures(wall: Wall) -> Bool {
  (wall.plumbing else 0) <= wall.length
    and wall.openings.all(it => it.at < it.end() <= wall.length and it.sill < it.top)
}

fn is_stocked(product: Product, tier: Tier) -> Bool {
  kind = product.kind
  kind.tier == tier and kind.group != :corner and kind.widths().has(product.width)
}
