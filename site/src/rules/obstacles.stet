// What keeps a row from running the whole length of its wall.
import ./catalog { Kind, Tier, heights_of }
import ./kitchen { Kitchen }
import ./room { OpeningKind, Side }

pub type Cause = opening(OpeningKind) | tall(Kind)

pub data Obstacle { cause: Cause, from: Int, to: Int, bottom: Int, top: Int }

// Returns the windows, doorways and tall units that reach into a row's height.
pub fn in_row(kitchen: Kitchen, side: Side, tier: Tier) -> List<Obstacle> {
  at_any_height(kitchen, side, tier).filter(it => it.bottom < tier.top and tier.bottom < it.top)
}

// Returns those that reach into a kind's own height. A pantry is taller than its row.
pub fn in_way_of(kitchen: Kitchen, side: Side, kind: Kind) -> List<Obstacle> {
  (bottom, top) = heights_of(kind)
  at_any_height(kitchen, side, kind.tier).filter(it => it.bottom < top and bottom < it.top)
}

fn at_any_height(kitchen: Kitchen, side: Side, tier: Tier) -> List<Obstacle> {
  var found = kitchen.room.wall(side).openings.map(it => Obstacle {
    cause: :opening(it.kind),
    from: it.at,
    to: it.end(),
    bottom: it.sill,
    top: it.top,
  })

  if tier == :upper {
    for unit in kitchen.row(side, :base).units {
      (bottom, top) = heights_of(unit.product.kind)
      found.push(Obstacle {
        cause: :tall(unit.product.kind),
        from: unit.at,
        to: unit.end(),
        bottom,
        top,
      })
    }
  }

  found
}
