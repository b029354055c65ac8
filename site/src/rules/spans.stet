// Accounts for every eighth of an inch of a wall. Fillers, panels and gaps aren't stored anywhere:
// they're in what's left over between the things that are, and gaps.stet says which is which.
import ./catalog { Hand, Product, Tier, narrowest, panel_thickness }
import ./gaps { Gap, Surroundings }
import ./kitchen { Kitchen }
import ./obstacles { Cause }
import ./room { Side, Wall }
import ./row { Row, Unit }
import ./space { Extent }

// A filler's `z` is up the wall. A panel is on the left or the right of its dishwasher.
pub type Content =
  | unit(index: Size, product: Product)
  | corner(Hand)
  | filler(z: Extent)
  | panel(Hand)
  | open
  | blocked(Cause)

pub data Span { from: Int, to: Int, content: Content }

pub fn Span.width(self) -> Int { @to - @from }

// Returns what's along a row, from the wall's left end to its right.
pub fn along(kitchen: Kitchen, side: Side, tier: Tier) -> List<Span> {
  claim result.sum(span => span.width()) == kitchen.room.wall(side).length
  claim is_unbroken(result) and every span in result { is_honest(span) }
  claim every index, unit in kitchen.row(side, tier).units {
    any span in result {
      span.from == unit.at and span.content == :unit(index, unit.product)
    }
  }

  // Nothing is shown that isn't there.
  claim every span in result { is_really_there(span, kitchen.row(side, tier)) }

  // So the pieces and the corners take up just what they measure.
  claim result.sum(span => span.cabinet_width()) == cabinets_width(kitchen.row(side, tier).units)
  claim result.sum(span => span.appliance_width())
    == appliances_width(kitchen.row(side, tier).units)
  claim result.sum(span => span.corner_width())
    == kitchen.room.wall(side).length - kitchen.row(side, tier).bounds.length()

  // No filler hides a window.
  claim every span in result { hides_nothing(span, kitchen.room.wall(side)) }

  row = kitchen.row(side, tier)
  around = Surroundings(kitchen, side, tier)
  var tape = Tape {}
  tape.add_corner(row.bounds.from, kitchen.room.corner_at(side, :left))
  for index, unit in row.units {
    invariant tape.end == if index == 0 { row.bounds.from } else { row.units[index - 1].end() }
    invariant every span in tape.spans { is_really_there(span, row) }
    invariant tape.hides_nothing(around.wall())
    invariant tape.spans.sum(span => span.cabinet_width()) == cabinets_width(row.units[..index])
    invariant tape.spans.sum(span => span.appliance_width()) == appliances_width(row.units[..index])
    invariant tape.spans.sum(span => span.corner_width()) == row.bounds.from
    invariant every i in 0..index {
      any span in tape.spans {
        span.from == row.units[i].at and span.content == :unit(i, row.units[i].product)
      }
    }

    tape.add_leftover(unit.at, around)
    tape.add(unit.end(), :unit(index, unit.product))
  }

  tape.add_leftover(row.bounds.to, around)
  tape.add_corner(kitchen.room.wall(side).length, kitchen.room.corner_at(side, :right))
  tape.spans
}

// The first span starts at the end of the wall, and each other starts where the one before stops.
spec fn is_unbroken(spans: [Span]) -> Bool {
  every i in 0..spans.size {
    spans[i].from == if i == 0 { 0 } else { spans[i - 1].to }
  }
}

// The sum is never made to come out by squeezing a cabinet, or by a gap of less than nothing.
spec fn is_honest(span: Span) -> Bool {
  span.width() > 0 and match span.content {
    :unit(_, product) => span.width() == product.width
    :filler(_) => span.width() < narrowest
    :panel(_) => span.width() == panel_thickness
    else => true
  }
}

// A piece is the row's own, at its own place. The corners are all that's outside the row's bounds.
spec fn is_really_there(span: Span, row: Row) -> Bool {
  match span.content {
    :unit(index, product) =>
      row.units.get(index) is some(unit) and unit.product == product and unit.at == span.from
    :corner(_) => span.to <= row.bounds.from or row.bounds.to <= span.from
    else => row.bounds.from <= span.from and span.to <= row.bounds.to
  }
}

pub spec fn hides_nothing(span: Span, wall: Wall) -> Bool {
  if span.content is :filler(z) {
    every it in wall.openings {
      span.to <= it.at or it.end() <= span.from or z.to <= it.sill or it.top <= z.from
    }
  }
}

pub spec fn Span.cabinet_width(self) -> Int {
  if @content is :unit(_, product) and product.kind.group != :appliance { @to - @from } else { 0 }
}

pub spec fn Span.appliance_width(self) -> Int {
  if @content is :unit(_, product) and product.kind.group == :appliance { @to - @from } else { 0 }
}

pub spec fn Span.corner_width(self) -> Int {
  if @content is :corner(_) { @to - @from } else { 0 }
}

pub spec fn Span.filler_width(self) -> Int {
  if @content is :filler(_) { @to - @from } else { 0 }
}

pub spec fn Span.panel_width(self) -> Int {
  if @content is :panel(_) { @to - @from } else { 0 }
}

pub spec fn cabinets_width(units: [Unit]) -> Int {
  units.sum(unit => if unit.product.kind.group != :appliance { unit.product.width } else { 0 })
}

pub spec fn appliances_width(units: [Unit]) -> Int {
  units.sum(unit => if unit.product.kind.group == :appliance { unit.product.width } else { 0 })
}

// The spans that have been measured off so far, which reach to `end`.
type Tape { spans: List<Span> = [], end: Int = 0 }
  claim @spans.sum(span => span.width()) == @end
  claim is_unbroken(@spans) and @end == (@spans.last()?.to else 0)
  claim every span in @spans { is_honest(span) }

fn Tape.add(edit self, to: Int, content: Content) {
  proved require is_honest(Span { from: @end, to, content })

  @spans.push(Span { from: @end, to, content })
  @end = to
}

fn Tape.add_corner(edit self, to: Int, corner: Hand?) {
  if to > @end {
    @add(to, :corner(corner else panic("only a corner shortens a row")))
  }
}

spec fn Tape.has_only_gaps_after(self, earlier: Tape) -> Bool {
  earlier.end <= @end
    and earlier.spans.is_prefix_of(@spans)
    and @spans.sum(span => span.cabinet_width()) == earlier.spans.sum(span => span.cabinet_width())
    and @spans.sum(span => span.appliance_width())
      == earlier.spans.sum(span => span.appliance_width())
    and @spans.sum(span => span.corner_width()) == earlier.spans.sum(span => span.corner_width())
    and every i in earlier.spans.size..@spans.size {
      @spans[i].content is :filler(_) | :panel(_) | :open | :blocked(_)
        and earlier.end <= @spans[i].from
        and @spans[i].to <= @end
    }
}

spec fn Tape.hides_nothing(self, wall: Wall) -> Bool {
  every span in @spans { hides_nothing(span, wall) }
}

// Measures off the space up to `to`, in a piece for each thing that's there.
fn Tape.add_leftover(edit self, to: Int, around: Surroundings) {
  claim @end == max(old @end, to) and @has_only_gaps_after(old self)
  claim if old @hides_nothing(around.wall()) { @hides_nothing(around.wall()) }

  while @end < to { @add_gap(around.next_gap(@end, to)) }
}

// A panel takes up whatever is between an end of the gap and the rest of it.
fn Tape.add_gap(edit self, gap: Gap) {
  proved require gap.x.from == @end
  claim @end == gap.x.to and @has_only_gaps_after(old self)
  claim every wall: Wall {
    if old @hides_nothing(wall) and hides_nothing(gap.rest, wall) { @hides_nothing(wall) }
  }

  if @end < gap.rest.from { @add(gap.rest.from, :panel(:right)) }
  if @end < gap.rest.to { @add(gap.rest.to, gap.rest.content) }
  if @end < gap.x.to { @add(gap.x.to, :panel(:left)) }
}

// Returns what's on one side of a span, directly or across a filler. That's none at the wall's end.
pub fn beside(row: [Span], position: Size, hand: Hand) -> Span? {
  next = try row.get(position + hand.sign())
  if next.content is :filler(_) { row.get(position + 2 * hand.sign()) } else { next }
}

// Returns each open gap and filler as it was before its panels were taken from it, since a panel
// never stops a piece.
pub fn free_space(row: [Span]) -> List<Extent> {
  var found = List<Extent>()
  for index, span in row {
    if span.content is not :open | :filler(_) | :panel(_) { continue }
    previous = row.get(index - 1)?.content
    if previous == :panel(:right)
        or (span.content == :panel(:left) and previous is some(:open | :filler(_))) {
      found[found.size - 1].to = span.to
    } else {
      found.push(Extent(span.from, span.to))
    }
  }

  found
}
