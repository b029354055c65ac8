// The figures along a row, and its totals, rounded so that they still add up to the wall.
import ./catalog { Tier }
import ./fillers
import ./kitchen { Kitchen }
import ./room { Side }
import ./ruler { Reading, Ruler }
import ./spans { Span }
import ./tally { Use, use_of }

pub data Dimension { span: Span, width: Reading }

pub data Total { key use: Use, length: Reading }

// Each figure is the nearest one, unless the row or one of its totals wouldn't then add up.
pub fn along(kitchen: Kitchen, side: Side, tier: Tier, ruler: Ruler) -> List<Dimension> {
  // There's one for each span of the row, and it's a reading of that span's width.
  claim measures(result, spans.along(kitchen, side, tier), ruler)

  // They add up to the figure that's given for the wall.
  claim result.sum(it => it.width.marks) == ruler.read(kitchen.room.wall(side).length).marks

  // Those that make up a total are together within a mark of their true length.
  claim every use: Use { error_of(result, use).abs() < ruler.step }

  all = spans.along(kitchen, side, tier)
  wall = ruler.read(kitchen.room.wall(side).length)
  var found = all.map(span => Dimension { span, width: ruler.read(span.width()) })
  loop {
    invariant measures(found, all, ruler)

    far_out = Use.all.filter(use => error_of(found, use).abs() >= ruler.step)
    excess = found.sum(it => it.width.marks) - wall.marks
    if far_out.is_empty() and excess == 0 { return found }
    at = next_to_turn(
      found,
      if far_out.is_empty() {
        Use.all.filter(use => lean_alike(error_of(found, use), excess))
      } else {
        far_out
      },
    )
    found[at].width = found[at].width.turned()
  }
}

spec fn measures(dimensions: [Dimension], all: [Span], ruler: Ruler) -> Bool {
  dimensions.size == all.size and every i, it in dimensions {
    it.span == all[i] and it.width.length == it.span.width() and it.width.ruler == ruler
  }
}

// Returns the totals of `tally`, with each as the sum of its own figures in the dimensions.
pub fn totals(kitchen: Kitchen, side: Side, tier: Tier, ruler: Ruler) -> List<Total> {
  claim result.map(total => (total.use, total.length.length))
    == tally.of(kitchen, side, tier).map(share => (share.use, share.length))
  claim every total in result {
    total.length.ruler == ruler
      and total.length.marks == marks_of(along(kitchen, side, tier, ruler), total.use)
  }

  claim result.sum(total => total.length.marks) == ruler.read(kitchen.room.wall(side).length).marks

  all = along(kitchen, side, tier, ruler)
  tally.of(kitchen, side, tier).map(share => Total {
    use: share.use,
    length: ruler.reading(share.length, marks_of(all, share.use)),
  })
}

fn marks_of(dimensions: [Dimension], use: Use) -> Int {
  dimensions.sum(it => if use_of(it.span) == use { it.width.marks } else { 0 })
}

fn error_of(dimensions: [Dimension], use: Use) -> Int {
  dimensions.sum(it => if use_of(it.span) == use { it.width.error() } else { 0 })
}

fn lean_alike(a: Int, b: Int) -> Bool { (a > 0 and b > 0) or (a < 0 and b < 0) }

// Returns the figure to round the other way, from those that put one of these totals out.
fn next_to_turn(dimensions: [Dimension], uses: [Use]) -> Int {
  var candidates = List<Int>()
  for use in uses {
    error = error_of(dimensions, use)
    for at, it in dimensions {
      if use_of(it.span) == use and lean_alike(it.width.error(), error) { candidates.push(at) }
    }
  }

  candidates.min_by(at => (firmness(dimensions[at].span), -dimensions[at].width.error().abs()))
    else panic("a total is out only if one of its figures is")
}

// What's made to a size should read the same wherever it's given, and a strip can't be widened.
fn firmness(span: Span) -> Int {
  match span.content {
    :open | :blocked(_) => 0
    :filler if span.width() < fillers.stock_for(span.width()) => 1
    :unit(_, _) | :corner(_) | :panel(_) => 2
    :filler => 3
  }
}
