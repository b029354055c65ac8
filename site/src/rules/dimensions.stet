// The figures along a row, and its totals, rounded so that they still add up to the wall.
import ./catalog { Tier }
import ./fillers
import ./kitchen { Kitchen }
import ./room { Side }
import ./ruler { Reading, Ruler, ticks_per_eighth }
import ./spans { Span }
import ./tally { Share, Use, use_of }

pub data Dimension { span: Span, width: Reading }

pub data Total { key use: Use, length: Reading }

// Each figure is the nearest one, unless the row or one of its totals wouldn't then add up.
pub fn along(kitchen: Kitchen, side: Side, tier: Tier, ruler: Ruler) -> List<Dimension> {
  // There's one for each span of the row, and it's a reading of that span's width.
  claim measures(result, spans.along(kitchen, side, tier), ruler)

  // They add up to the figure that's given for the wall.
  claim result.sum(it => it.width.marks) == ruler.read(kitchen.room.wall(side).length).marks

  // Those that make up a total are together within a mark of their true length.
  claim every use: Use { -ruler.step < ticks_over(result, use) < ruler.step }

  all = spans.along(kitchen, side, tier)
  wall = ruler.read(kitchen.room.wall(side).length)
  var found = all.map(span => Dimension { span, width: ruler.read(span.width()) })
  loop {
    invariant measures(found, all, ruler)

    far_out = Use.all.filter(use => error_of(found, use).abs() >= ruler.step)
    excess = found.sum(it => it.width.marks) - wall.marks
    if far_out.is_empty() and excess == 0 { return found }
    proof some_total_leans(found, all, ruler, wall)
    at = next_to_turn(
      found,
      if far_out.is_empty() {
        Use.all.filter(use => lean_alike(error_of(found, use), excess))
      } else {
        far_out
      },
    )
    found[at].width = found[at].width.turned()
  }
}

spec fn measures(dimensions: [Dimension], all: [Span], ruler: Ruler) -> Bool {
  dimensions.size == all.size and every i, it in dimensions {
    it.span == all[i] and it.width.length == it.span.width() and it.width.ruler == ruler
  }
}

// Returns the totals of `tally`, with each as the sum of its own figures in the dimensions.
pub fn totals(kitchen: Kitchen, side: Side, tier: Tier, ruler: Ruler) -> List<Total> {
  claim result.map(total => (total.use, total.length.length))
    == tally.of(kitchen, side, tier).map(share => (share.use, share.length))
  claim every total in result {
    total.length.ruler == ruler
      and total.length.marks == marks_of(along(kitchen, side, tier, ruler), total.use)
  }

  claim result.sum(total => total.length.marks) == ruler.read(kitchen.room.wall(side).length).marks

  (shares, all) = (tally.of(kitchen, side, tier), along(kitchen, side, tier, ruler))
  proof errors_add_up(all, spans.along(kitchen, side, tier), ruler)
  proof uses_cover(all)
  proof shares_cover(shares, all)
  prove every use: Use { marks_if_listed(shares, all, use) == marks_of(all, use) } by {
    unlisted_is_zero(shares, all, use, ruler)
  }

  shares.map(share => {
    marks = all.sum(it => if use_of(it.span) == share.use { it.width.marks } else { 0 })
    prove marks == marks_of(all, share.use)
    Total { use: share.use, length: ruler.reading(share.length, marks) }
  })
}

spec fn marks_of(dimensions: [Dimension], use: Use) -> Int {
  dimensions.sum(it => if use_of(it.span) == use { it.width.marks } else { 0 })
}

fn error_of(dimensions: [Dimension], use: Use) -> Int {
  claim result == ticks_over(dimensions, use)

  dimensions.sum(it => if use_of(it.span) == use { it.width.error() } else { 0 })
}

// This is `error_of`, in a proof's numbers.
spec fn ticks_over(dimensions: [Dimension], use: Use) -> Int {
  dimensions.sum(it => if use_of(it.span) == use {
    it.width.marks * it.width.ruler.step - it.width.length * ticks_per_eighth
  } else {
    0
  })
}

fn lean_alike(a: Int, b: Int) -> Bool { (a > 0 and b > 0) or (a < 0 and b < 0) }

// Returns the figure to round the other way, from those that put one of these totals out.
fn next_to_turn(dimensions: [Dimension], uses: [Use]) -> Int {
  proved require any use in uses { ticks_over(dimensions, use) != 0 }

  candidates = uses.flat_map(use => putting_out(dimensions, use))

  // So the panic can't be reached.
  prove not candidates.is_empty()
  candidates.min_by(at => (firmness(dimensions[at].span), -dimensions[at].width.error().abs()))
    else panic("a total is out only if one of its figures is")
}

// Returns where the figures are that lean the same way as their total.
fn putting_out(dimensions: [Dimension], use: Use) -> List<Int> {
  claim if ticks_over(dimensions, use) != 0 { not result.is_empty() }

  error = error_of(dimensions, use)
  var found = List<Int>()
  for at, it in dimensions {
    invariant if found.is_empty() and error > 0 { ticks_over(dimensions[..at], use) <= 0 }
    invariant if found.is_empty() and error < 0 { ticks_over(dimensions[..at], use) >= 0 }

    if use_of(it.span) == use and lean_alike(it.width.error(), error) { found.push(at) }
  }

  found
}

// What's made to a size should read the same wherever it's given, and a strip can't be widened.
fn firmness(span: Span) -> Int {
  match span.content {
    :open | :blocked(_) => 0
    :filler(_) if span.width() < fillers.stock_for(span.width()) => 1
    :unit(_, _) | :corner(_) | :panel(_) => 2
    :filler(_) => 3
  }
}

proof fn errors_add_up(dimensions: [Dimension], all: [Span], ruler: Ruler) {
  require measures(dimensions, all, ruler)
  claim every use: Use {
    ticks_over(dimensions, use)
      == marks_of(dimensions, use) * ruler.step - tally.width_of(all, use) * ticks_per_eighth
  }

  if all.size > 0 { errors_add_up(dimensions[1..], all[1..], ruler) }
}

proof fn uses_cover(dimensions: [Dimension]) {
  claim dimensions.sum(it => it.width.marks)
    == marks_of(dimensions, :cabinets)
      + marks_of(dimensions, :appliances)
      + marks_of(dimensions, :corners)
      + marks_of(dimensions, :fillers)
      + marks_of(dimensions, :panels)
      + marks_of(dimensions, :open)

  if dimensions.size > 0 { uses_cover(dimensions[1..]) }
}

proof fn widths_cover(all: [Span]) {
  claim all.sum(span => span.width())
    == tally.width_of(all, :cabinets)
      + tally.width_of(all, :appliances)
      + tally.width_of(all, :corners)
      + tally.width_of(all, :fillers)
      + tally.width_of(all, :panels)
      + tally.width_of(all, :open)

  if all.size > 0 { widths_cover(all[1..]) }
}

proof fn shares_cover(shares: [Share], dimensions: [Dimension]) {
  require every use: Use { shares.count(share => share.use == use) <= 1 }
  claim shares.sum(share => marks_of(dimensions, share.use))
    == marks_if_listed(shares, dimensions, :cabinets)
      + marks_if_listed(shares, dimensions, :appliances)
      + marks_if_listed(shares, dimensions, :corners)
      + marks_if_listed(shares, dimensions, :fillers)
      + marks_if_listed(shares, dimensions, :panels)
      + marks_if_listed(shares, dimensions, :open)

  if shares.size > 0 { shares_cover(shares[1..], dimensions) }
}

// A use that the row doesn't have comes to under a mark, and so to none.
proof fn unlisted_is_zero(shares: [Share], dimensions: [Dimension], use: Use, ruler: Ruler) {
  require -ruler.step
    < marks_of(dimensions, use) * ruler.step - tally.total(shares, use) * ticks_per_eighth
    < ruler.step
  claim marks_if_listed(shares, dimensions, use) == marks_of(dimensions, use)
}

spec fn marks_if_listed(shares: [Share], dimensions: [Dimension], use: Use) -> Int {
  if shares.count(share => share.use == use) > 0 { marks_of(dimensions, use) } else { 0 }
}

// If the row is a mark out, then one of its totals leans the same way.
proof fn some_total_leans(dimensions: [Dimension], all: [Span], ruler: Ruler, wall: Reading) {
  require measures(dimensions, all, ruler)
  require wall.ruler == ruler and wall.length == all.sum(span => span.width())

  spec marks = dimensions.sum(it => it.width.marks)
  claim if every use: Use { ticks_over(dimensions, use) <= 0 } { marks <= wall.marks }
  claim if every use: Use { ticks_over(dimensions, use) >= 0 } { marks >= wall.marks }

  errors_add_up(dimensions, all, ruler)
  uses_cover(dimensions)
  widths_cover(all)
  prove ticks_over(dimensions, :cabinets)
      + ticks_over(dimensions, :appliances)
      + ticks_over(dimensions, :corners)
      + ticks_over(dimensions, :fillers)
      + ticks_over(dimensions, :panels)
      + ticks_over(dimensions, :open)
    == marks * ruler.step - wall.length * ticks_per_eighth
}
