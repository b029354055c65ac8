// Splits a countertop that's too long to come in one length.
import ./countertops { Countertop }
import ./inches { inch }
import ./kitchen { Kitchen }
import ./room { Side }
import ./row { Row, Unit }
import ./space { Extent }
import ./spans

pub const longest_length = 120 * inch

// One length of a top, as it's ordered.
pub data TopLength { side: Side, x: Extent, cutouts: Size }

// Returns a top's lengths from left to right. It stays whole if no split works.
pub fn lengths(kitchen: Kitchen, top: Countertop) -> List<TopLength> {
  // They cover it exactly: each starts where the last one stopped, and has some length.
  claim result.size > 0 and result[0].x.from == top.x.from and result.last()?.x.to == top.x.to
  claim every i in 1..result.size { result[i].x.from == result[i - 1].x.to }
  claim every length in result {
    length.side == top.side and if top.x.from < top.x.to { length.x.from < length.x.to }
  }

  // No seam is at or over a sink base.
  claim every i in 1..result.size {
    every unit in kitchen.row(top.side, :base).units {
      if unit.product.kind == :sink_base {
        result[i].x.from < unit.at or unit.end() < result[i].x.from
      }
    }
  }

  // A sink base whose middle is under the top has one cutout, in the length that's over its middle.
  spec bases = kitchen.row(top.side, :base).units.filter(unit => unit.product.kind == :sink_base)
  claim every length in result {
    length.cutouts == middles_between(bases, length.x.from, length.x.to)
  }

  claim result.sum(length => length.cutouts) == middles_between(bases, top.x.from, top.x.to)

  sinks = kitchen.row(top.side, :base).units.filter(unit => unit.product.kind == :sink_base)
  places = cabinet_edges(kitchen, top)
    .filter(at => top.x.from < at < top.x.to and not sinks.any(sink => sink.at <= at <= sink.end()))
  chosen = best_split(top.x, places)
  var found = List<TopLength>(), from = top.x.from
  for at in places {
    invariant every length in found {
      length.cutouts == middles_between(bases, length.x.from, length.x.to)
    }

    invariant found.sum(length => length.cutouts) == middles_between(bases, top.x.from, from)

    if at <= from or not chosen.has(at) { continue }
    proof middles_add_up(bases, top.x.from, from, at)
    found.push(part_of(top, Extent(from, at), sinks))
    from = at
  }

  proof middles_add_up(bases, top.x.from, from, top.x.to)
  found.push(part_of(top, Extent(from, top.x.to), sinks))
  found
}

spec fn middles_between(units: [Unit], from: Int, to: Int) -> Int {
  units.count(unit => from <= unit.middle() < to)
}

proof fn middles_add_up(units: [Unit], from: Int, seam: Int, to: Int) {
  claim if from == seam or from <= seam <= to {
    middles_between(units, from, seam) + middles_between(units, seam, to)
      == middles_between(units, from, to)
  }

  if units.size > 0 { middles_add_up(units[1..], from, seam, to) }
}

// By a corner, the edge of a sink base can be under the other wall's top.
fn part_of(top: Countertop, x: Extent, sinks: [Unit]) -> TopLength {
  TopLength { side: top.side, x, cutouts: sinks.count(sink => x.from <= sink.middle() < x.to) }
}

// These are from left to right, and an edge that two cabinets share comes twice.
fn cabinet_edges(kitchen: Kitchen, top: Countertop) -> List<Int> {
  spans.along(kitchen, top.side, :base)
    .filter(span => match span.content {
      :unit(_, product) => product.kind.group != :appliance
      :corner(hand) => kitchen.room.corner_product(hand, :base) is not none
      else => false
    })
    .flat_map(span => [span.from, span.to])
}

// The best that can be done with the part of a top that's right of some point.
data Rest { from: Int, count: Int, shortest: Int }

// Returns the seams of the split with the fewest lengths, then the longest shortest one, and then
// the leftmost seams. There are none if the top needs none, or can't be split at those places.
fn best_split(x: Extent, places: [Int]) -> List<Int> {
  if x.size() <= longest_length { return [] }
  var rests: List<Rest> = [Rest { from: x.to, count: 0, shortest: longest_length }]
  for from in reverse [x.from] + places {
    ways = rests.filter_map(next => next.extended_to(from))
    rests.insert(0, ways.min_by(way => (way.count, -way.shortest)) else continue)
  }

  // The best for the rest may be further right than the whole top needs, so this chooses afresh.
  whole = rests[0]
  if whole.from != x.from { return [] }
  var seams = List<Int>(), last = whole
  for next in rests {
    way = next.extended_to(last.from) else continue
    if next.count > 0 and way.count == last.count and way.shortest >= whole.shortest {
      seams.push(next.from)
      last = next
    }
  }

  seams
}

// Adds one more length on its left, if there can be one of that size.
fn Rest.extended_to(self, from: Int) -> Rest? {
  length = @from - from
  if not (0 < length <= longest_length) { return none }
  Rest { from, count: @count + 1, shortest: min(@shortest, length) }
}
