// The straight countertops. At a corner, the back wall's top runs through to the side wall, and the
// side wall's stops at its front edge, so that the corner is only bought once.
import ./catalog { Hand, base_height, counter_depth, counter_height }
import ./inches { inch }
import ./kitchen { Kitchen }
import ./room { Side }
import ./space { Block, Extent }
import ./spans { Span }

const overhang = inch

// One whole top, before seams.stet splits it into lengths. `x` includes any overhang at its ends.
pub data Countertop { side: Side, x: Extent }

pub fn Countertop.slab(self) -> Block {
  Block { x: @x, y: Extent(0, counter_depth), z: Extent(base_height, counter_height) }
}

pub fn of(kitchen: Kitchen) -> List<Countertop> {
  var found = kitchen.room.shape.sides.flat_map(side => along(kitchen, side))
  for edit top in found {
    if top.side == :left and is_covered_from_back(kitchen, :left) {
      top.x.to = min(top.x.to, kitchen.room.left.length - counter_depth)
    } else if top.side == :right and is_covered_from_back(kitchen, :right) {
      top.x.from = max(top.x.from, counter_depth)
    }
  }

  found.filter(top => top.x.size() > 0)
}

fn is_covered_from_back(kitchen: Kitchen, corner: Hand) -> Bool {
  room.has_corner(kitchen.room.shape, corner)
    and along(kitchen, :back).any(top => if corner == :left {
      top.x.from == 0
    } else {
      top.x.to == kitchen.room.back.length
    })
}

fn along(kitchen: Kitchen, side: Side) -> List<Countertop> {
  row = spans.along(kitchen, side, :base)
  covered_runs(row)
    .filter(run => needs_top(kitchen, run))
    .map(run => Countertop { side, x: with_overhangs(run[0], run[run.size - 1], row) })
}

// A top goes on into an open gap at either end. It leaves a corner's top its place, and one that
// ends by bridging a gap has its overhang already.
fn with_overhangs(first: Span, last: Span, row: [Span]) -> Extent {
  clear = between_corner_tops(row)
  var x = Extent(first.from, last.to)
  for gap in row {
    if gap.content != :open { continue }
    if gap.to == first.from and first.content is not :open | :blocked(_) {
      x.from = max(first.from - overhang, max(gap.from, clear.from))
    } else if gap.from == last.to and last.content is not :open | :blocked(_) {
      x.to = min(last.to + overhang, min(gap.to, clear.to))
    }
  }

  x
}

// Returns the part of a wall that the next walls' tops don't reach.
fn between_corner_tops(row: [Span]) -> Extent {
  (first, last) = (row[0], row[row.size - 1])
  Extent(
    if first.content is :corner(_) { counter_depth } else { 0 },
    if last.content is :corner(_) { last.to - counter_depth } else { last.to },
  )
}

// Splits a row at each range, tall unit and open gap.
fn covered_runs(row: [Span]) -> List<List<Span>> {
  var runs: List<List<Span>> = [[]]
  for span in row {
    is_covered = match span.content {
      :unit(_, product) => product.kind.has_countertop()
      :corner(_) | :filler(_) | :panel(_) => true
      :open | :blocked(_) => is_under_overhang(span, row)
    }

    if is_covered { runs[runs.size - 1].push(span) } else { runs.push([]) }
  }

  runs
}

// A corner's top overhangs its cabinet, so it bridges a gap that's narrower than that.
fn is_under_overhang(gap: Span, row: [Span]) -> Bool {
  clear = between_corner_tops(row)
  gap.to <= clear.from or gap.from >= clear.to
}

// A filler by itself gets no top, and nor does a closed corner that nothing has been joined to.
fn needs_top(kitchen: Kitchen, run: [Span]) -> Bool {
  run.any(span => match span.content {
    :unit(_, _) => true
    :corner(hand) => run.any(it => it.content is :filler(_))
      or kitchen.room.corner_product(hand, :base) is not none
    else => false
  })
}
