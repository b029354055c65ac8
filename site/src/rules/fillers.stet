// The strips to cut, and the stock that each is cut from.
import ./catalog { Tier }
import ./fronts { door_thickness }
import ./inches { inch }
import ./kitchen { Kitchen }
import ./room { Side }
import ./space { Block, Extent }
import ./spans

// `x` is along the wall, and `z` is up it.
pub data Filler { side: Side, tier: Tier, x: Extent, z: Extent }

// A filler is flush with the boxes of its row.
pub fn Filler.strip(self) -> Block {
  Block { x: @x, y: Extent(@tier.depth - door_thickness, @tier.depth), z: @z }
}

pub fn Filler.stock_width(self) -> Int {
  claim if @x.size() < catalog.narrowest { result >= @x.size() }

  stock_for(@x.size())
}

pub fn stock_for(width: Int) -> Int {
  if width <= 3 * inch { 3 * inch } else if width <= 6 * inch { 6 * inch } else { 12 * inch }
}

pub fn of(kitchen: Kitchen) -> List<Filler> {
  // No row that's in use is left without its strips.
  claim every side in kitchen.room.shape.sides {
    every tier in Tier.all {
      every filler in in_row(kitchen, side, tier) { result.has(filler) }
    }
  }

  // No strip stands in front of any part of a window or a doorway on its wall.
  claim every filler in result { hides_nothing(kitchen, filler) }

  Tier.all.flat_map(tier => kitchen.room.shape.sides.flat_map(side => in_row(kitchen, side, tier)))
}

spec fn hides_nothing(kitchen: Kitchen, filler: Filler) -> Bool {
  every it in kitchen.room.wall(filler.side).openings {
    filler.x.to <= it.at
      or it.end() <= filler.x.from
      or filler.z.to <= it.sill
      or it.top <= filler.z.from
  }
}

fn in_row(kitchen: Kitchen, side: Side, tier: Tier) -> List<Filler> {
  // There's one strip for each filler in the row's dimensions, cut to its width.
  claim result.map(filler => (filler.x.from, filler.x.to))
    == spans.along(kitchen, side, tier)
      .filter(span => span.content is :filler(_))
      .map(span => (span.from, span.to))
  claim every filler in result { filler.side == side and filler.tier == tier }
  claim every filler in result { hides_nothing(kitchen, filler) }

  var found = List<Filler>()
  for span in spans.along(kitchen, side, tier) {
    :filler(z) = span.content else continue
    found.push(Filler { side, tier, x: Extent(span.from, span.to), z })
  }

  found
}
