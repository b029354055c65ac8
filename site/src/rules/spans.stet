// Accounts for every eighth of an inch of a wall. Fillers and gaps aren't stored anywhere: they're
// what's left over between the things that are.
import ./catalog { Hand, Product, Tier, narrowest }
import ./kitchen { Kitchen }
import ./obstacles { Cause, Obstacle }
import ./room { Side }

pub type Content =
  | unit(index: Size, product: Product)
  | corner(Hand)
  | filler
  | open
  | blocked(Cause)

pub data Span { from: Int, to: Int, content: Content }

pub fn Span.width(self) -> Int { @to - @from }

// Returns what's along a row, from the wall's left end to its right.
pub fn along(kitchen: Kitchen, side: Side, tier: Tier) -> List<Span> {
  claim result.sum(span => span.width()) == kitchen.room.wall(side).length
  claim is_unbroken(result) and every span in result { is_honest(span) }
  claim every index, unit in kitchen.row(side, tier).units {
    any span in result {
      span.from == unit.at and span.content == :unit(index, unit.product)
    }
  }

  row = kitchen.row(side, tier)
  around = surroundings(kitchen, side, tier)
  var tape = Tape {}
  tape.add_corner(row.bounds.from, kitchen.room.corner_at(side, :left))
  for index, unit in row.units {
    tape.add_leftover(unit.at, around)
    tape.add(unit.end(), :unit(index, unit.product))
  }

  tape.add_leftover(row.bounds.to, around)
  tape.add_corner(kitchen.room.wall(side).length, kitchen.room.corner_at(side, :right))
  tape.spans
}

// The first span starts at the end of the wall, and each other starts where the one before stops.
spec fn is_unbroken(spans: [Span]) -> Bool {
  every i in 0..spans.size {
    spans[i].from == if i == 0 { 0 } else { spans[i - 1].to }
  }
}

// The sum is never made to come out by squeezing a cabinet, or by a gap of less than nothing.
spec fn is_honest(span: Span) -> Bool {
  span.width() > 0 and match span.content {
    :unit(_, product) => span.width() == product.width
    :filler => span.width() < narrowest
    else => true
  }
}

// The spans that have been measured off so far, which reach to `end`.
type Tape { spans: List<Span> = [], end: Int = 0 }
  claim @spans.sum(span => span.width()) == @end
  claim is_unbroken(@spans) and @end == (@spans.last()?.to else 0)
  claim every span in @spans { is_honest(span) }

fn Tape.add(edit self, to: Int, content: Content) {
  proved require is_honest(Span { from: @end, to, content })

  @spans.push(Span { from: @end, to, content })
  @end = to
}

fn Tape.add_corner(edit self, to: Int, corner: Hand?) {
  if to > @end {
    @add(to, :corner(corner else panic("only a corner shortens a row")))
  }
}

// Measures off the space up to `to`, in a piece for each thing that's there.
fn Tape.add_leftover(edit self, to: Int, around: Surroundings) {
  while @end < to {
    next = around.next_edge(@end, to)
    @add(next, around.content(@end, next))
  }
}

// A filler is fastened to the side of one of the row's own cabinets, which are at `anchors`. It
// closes against another of those, or against one of the `stops`, such as a wall or a pantry.
type Surroundings { obstacles: List<Obstacle>, anchors: List<Int> = [], stops: List<Int> = [] }

fn surroundings(kitchen: Kitchen, side: Side, tier: Tier) -> Surroundings {
  row = kitchen.row(side, tier)
  var around = Surroundings { obstacles: obstacles.in_row(kitchen, side, tier) }
  for unit in row.units {
    if unit.product.kind != :hood { around.anchors.extend([unit.at, unit.end()]) }
  }

  for obstacle in around.obstacles {
    if obstacle.cause is :tall(_) { around.stops.extend([obstacle.from, obstacle.to]) }
  }

  for (end, at) in [(Hand.left, row.bounds.from), (Hand.right, row.bounds.to)] {
    corner = kitchen.room.corner_at(side, end)
    if corner is some(hand) and kitchen.room.corner_product(hand, tier) is not none {
      around.anchors.push(at)
    } else if corner is not none or kitchen.room.ends_at_wall(side, end) {
      around.stops.push(at)
    }
  }

  around
}

fn Surroundings.next_edge(self, after: Int, limit: Int) -> Int {
  edges = @obstacles.flat_map(it => [it.from, it.to])
  edges.filter(edge => after < edge < limit).min() else limit
}

// A gap becomes a filler if it's too narrow for any cabinet, and a strip could be fixed across it.
fn Surroundings.content(self, from: Int, to: Int) -> Content {
  if @obstacles.first_where(it => it.from <= from < it.to) is some(obstacle) {
    return :blocked(obstacle.cause)
  }

  is_enclosed = [from, to].all(edge => @anchors.has(edge) or @stops.has(edge))
  is_anchored = @anchors.has(from) or @anchors.has(to)
  if to - from < narrowest and is_enclosed and is_anchored { :filler } else { :open }
}
