// The straight lengths of countertop. At a corner, the back wall's length runs through to the side
// wall, and the side wall's stops at its front edge, so that the corner is only bought once.
import ./catalog { Hand, base_height, counter_depth, counter_height }
import ./kitchen { Kitchen }
import ./room { Side }
import ./space { Block, Extent }
import ./spans { Span }

pub data Countertop { side: Side, x: Extent, sinks: Size }

pub fn Countertop.slab(self) -> Block {
  Block { x: @x, y: Extent(0, counter_depth), z: Extent(base_height, counter_height) }
}

pub fn of(kitchen: Kitchen) -> List<Countertop> {
  var found = kitchen.room.shape.sides.flat_map(side => along(kitchen, side))
  for edit top in found {
    if top.side == :left and is_covered_from_back(kitchen, :left) {
      top.x.to = min(top.x.to, kitchen.room.left.length - counter_depth)
    } else if top.side == :right and is_covered_from_back(kitchen, :right) {
      top.x.from = max(top.x.from, counter_depth)
    }
  }

  found.filter(top => top.x.size() > 0)
}

fn is_covered_from_back(kitchen: Kitchen, corner: Hand) -> Bool {
  room.has_corner(kitchen.room.shape, corner)
    and along(kitchen, :back).any(top => if corner == :left {
      top.x.from == 0
    } else {
      top.x.to == kitchen.room.back.length
    })
}

fn along(kitchen: Kitchen, side: Side) -> List<Countertop> {
  covered_runs(spans.along(kitchen, side, :base))
    .filter(run => needs_top(kitchen, run))
    .map(run => Countertop {
      side,
      x: Extent(run[0].from, run[run.size - 1].to),
      sinks: run.count(span => span.content is :unit(_, product) and product.kind == :sink_base),
    })
}

// Splits a row at each range, tall unit and open gap.
fn covered_runs(row: [Span]) -> List<List<Span>> {
  var runs: List<List<Span>> = [[]]
  for span in row {
    is_covered = match span.content {
      :unit(_, product) => product.kind.has_countertop()
      :corner(_) | :filler | :panel(_) => true
      :open | :blocked(_) => is_under_overhang(span, row)
    }

    if is_covered { runs[runs.size - 1].push(span) } else { runs.push([]) }
  }

  runs
}

// A corner's top overhangs its cabinet, so it bridges a gap that's narrower than that.
fn is_under_overhang(gap: Span, row: [Span]) -> Bool {
  (first, last) = (row[0], row[row.size - 1])
  (first.content is :corner(_) and gap.to <= counter_depth)
    or (last.content is :corner(_) and gap.from >= last.to - counter_depth)
}

// A filler by itself gets no top, and nor does a closed corner that nothing has been joined to.
fn needs_top(kitchen: Kitchen, run: [Span]) -> Bool {
  run.any(span => match span.content {
    :unit(_, _) => true
    :corner(hand) =>
      run.any(it => it.content == :filler) or kitchen.room.corner_product(hand, :base) is not none
    else => false
  })
}
