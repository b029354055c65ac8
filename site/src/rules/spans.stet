// Accounts for every eighth of an inch of a wall. Fillers, panels and gaps aren't stored anywhere:
// they're in what's left over between the things that are.
import ./catalog { Hand, Product, Tier, heights_of, narrowest, panel_thickness }
import ./fronts { toe_kick }
import ./kitchen { Kitchen }
import ./obstacles { Cause, Obstacle }
import ./room { Side, Wall, ceiling }
import ./row { Row, Unit }
import ./space { Extent }

// A panel is on the left or the right of its dishwasher.
pub type Content =
  | unit(index: Size, product: Product)
  | corner(Hand)
  | filler
  | panel(Hand)
  | open
  | blocked(Cause)

pub data Span { from: Int, to: Int, content: Content }

pub fn Span.width(self) -> Int { @to - @from }

// Returns what's along a row, from the wall's left end to its right.
pub fn along(kitchen: Kitchen, side: Side, tier: Tier) -> List<Span> {
  claim result.sum(span => span.width()) == kitchen.room.wall(side).length
  claim is_unbroken(result) and every span in result { is_honest(span) }
  claim every index, unit in kitchen.row(side, tier).units {
    any span in result {
      span.from == unit.at and span.content == :unit(index, unit.product)
    }
  }

  // Nothing is shown that isn't there.
  claim every span in result { is_really_there(span, kitchen.row(side, tier)) }

  // So the pieces and the corners take up just what they measure.
  claim result.sum(span => span.cabinet_width()) == cabinets_width(kitchen.row(side, tier).units)
  claim result.sum(span => span.appliance_width())
    == appliances_width(kitchen.row(side, tier).units)
  claim result.sum(span => span.corner_width())
    == kitchen.room.wall(side).length - kitchen.row(side, tier).bounds.length()

  // No filler hides a window.
  claim every span in result {
    hides_nothing(span, kitchen.room.wall(side), kitchen.row(side, tier), tier)
  }

  row = kitchen.row(side, tier)
  around = surroundings(kitchen, side, tier)
  var tape = Tape {}
  tape.add_corner(row.bounds.from, kitchen.room.corner_at(side, :left))
  for index, unit in row.units {
    invariant tape.end == if index == 0 { row.bounds.from } else { row.units[index - 1].end() }
    invariant every span in tape.spans { is_really_there(span, row) }
    invariant tape.hides_nothing(around)
    invariant tape.spans.sum(span => span.cabinet_width()) == cabinets_width(row.units[..index])
    invariant tape.spans.sum(span => span.appliance_width()) == appliances_width(row.units[..index])
    invariant tape.spans.sum(span => span.corner_width()) == row.bounds.from
    invariant every i in 0..index {
      any span in tape.spans {
        span.from == row.units[i].at and span.content == :unit(i, row.units[i].product)
      }
    }

    tape.add_leftover(unit.at, around)
    tape.add(unit.end(), :unit(index, unit.product))
  }

  tape.add_leftover(row.bounds.to, around)
  tape.add_corner(kitchen.room.wall(side).length, kitchen.room.corner_at(side, :right))
  tape.spans
}

// The first span starts at the end of the wall, and each other starts where the one before stops.
spec fn is_unbroken(spans: [Span]) -> Bool {
  every i in 0..spans.size {
    spans[i].from == if i == 0 { 0 } else { spans[i - 1].to }
  }
}

// The sum is never made to come out by squeezing a cabinet, or by a gap of less than nothing.
spec fn is_honest(span: Span) -> Bool {
  span.width() > 0 and match span.content {
    :unit(_, product) => span.width() == product.width
    :filler => span.width() < narrowest
    :panel(_) => span.width() == panel_thickness
    else => true
  }
}

// A piece is the row's own, at its own place. The corners are all that's outside the row's bounds.
spec fn is_really_there(span: Span, row: Row) -> Bool {
  match span.content {
    :unit(index, product) =>
      row.units.get(index) is some(unit) and unit.product == product and unit.at == span.from
    :corner(_) => span.to <= row.bounds.from or row.bounds.to <= span.from
    else => row.bounds.from <= span.from and span.to <= row.bounds.to
  }
}

spec fn hides_nothing(span: Span, wall: Wall, row: Row, tier: Tier) -> Bool {
  if span.content == :filler {
    not is_over_opening(wall, row, tier, Extent(span.from, span.to))
  }
}

pub spec fn Span.cabinet_width(self) -> Int {
  if @content is :unit(_, product) and product.kind.group != :appliance { @to - @from } else { 0 }
}

pub spec fn Span.appliance_width(self) -> Int {
  if @content is :unit(_, product) and product.kind.group == :appliance { @to - @from } else { 0 }
}

pub spec fn Span.corner_width(self) -> Int {
  if @content is :corner(_) { @to - @from } else { 0 }
}

pub spec fn Span.filler_width(self) -> Int {
  if @content == :filler { @to - @from } else { 0 }
}

pub spec fn Span.panel_width(self) -> Int {
  if @content is :panel(_) { @to - @from } else { 0 }
}

pub spec fn cabinets_width(units: [Unit]) -> Int {
  units.sum(unit => if unit.product.kind.group != :appliance { unit.product.width } else { 0 })
}

pub spec fn appliances_width(units: [Unit]) -> Int {
  units.sum(unit => if unit.product.kind.group == :appliance { unit.product.width } else { 0 })
}

// The spans that have been measured off so far, which reach to `end`.
type Tape { spans: List<Span> = [], end: Int = 0 }
  claim @spans.sum(span => span.width()) == @end
  claim is_unbroken(@spans) and @end == (@spans.last()?.to else 0)
  claim every span in @spans { is_honest(span) }

fn Tape.add(edit self, to: Int, content: Content) {
  proved require is_honest(Span { from: @end, to, content })

  @spans.push(Span { from: @end, to, content })
  @end = to
}

fn Tape.add_corner(edit self, to: Int, corner: Hand?) {
  if to > @end {
    @add(to, :corner(corner else panic("only a corner shortens a row")))
  }
}

spec fn Tape.has_only_gaps_after(self, earlier: Tape) -> Bool {
  earlier.end <= @end
    and earlier.spans.is_prefix_of(@spans)
    and @spans.sum(span => span.cabinet_width()) == earlier.spans.sum(span => span.cabinet_width())
    and @spans.sum(span => span.appliance_width())
      == earlier.spans.sum(span => span.appliance_width())
    and @spans.sum(span => span.corner_width()) == earlier.spans.sum(span => span.corner_width())
    and every i in earlier.spans.size..@spans.size {
      @spans[i].content is :filler | :panel(_) | :open | :blocked(_)
        and earlier.end <= @spans[i].from
        and @spans[i].to <= @end
    }
}

spec fn Tape.hides_nothing(self, around: Surroundings) -> Bool {
  every span in @spans { hides_nothing(span, around.wall, around.row, around.tier) }
}

// Measures off the space up to `to`, in a piece for each thing that's there.
fn Tape.add_leftover(edit self, to: Int, around: Surroundings) {
  claim @end == max(old @end, to) and @has_only_gaps_after(old self)
  claim if old @hides_nothing(around) { @hides_nothing(around) }

  while @end < to {
    (next, content) = around.next_span(@end, to)
    @add_gap(next, content, around)
  }
}

// What a gap's panels leave of it stays open or a filler, however narrow that is.
fn Tape.add_gap(edit self, to: Int, content: Content, around: Surroundings) {
  proved require content is :filler | :open | :blocked(_)
  proved require is_honest(Span { from: @end, to, content })
  claim @end == to and @has_only_gaps_after(old self)
  claim if old @hides_nothing(around) { @hides_nothing(around) }

  from = @end
  if around.needs_panel(from, to, content) and to - from >= panel_thickness {
    @add(from + panel_thickness, :panel(:right))
  }

  ends_in_panel = around.needs_panel(to, from, content) and to - @end >= panel_thickness
  rest_ends = if ends_in_panel { to - panel_thickness } else { to }

  // A tall filler can reach a window that's above its row. One beside a dishwasher can't, so the
  // panels stand either way.
  stays_open = content == :filler
    and is_over_opening(around.wall, around.row, around.tier, Extent(@end, rest_ends))
  if @end < rest_ends {
    @add(rest_ends, if stays_open { :open } else { content })
  }

  if ends_in_panel { @add(to, :panel(:left)) }
}

// A filler is fastened to the side of one of the row's own cabinets, which are at `anchors`. It
// closes against another of those, a tall unit, or one of the `stops`, such as a wall.
// `high_anchors` are the anchors that are wholly above a refrigerator's height. The sides of
// `dishwashers` need holding up, which those of `freestanding` appliances can't do.
type Surroundings {
  wall: read Wall,
  row: read Row,
  tier: Tier,
  obstacles: List<Obstacle>,
  anchors: List<Int> = [],
  high_anchors: List<Int> = [],
  stops: List<Int> = [],
  dishwashers: List<Int> = [],
  freestanding: List<Int> = [],
}

fn surroundings(kitchen: Kitchen, side: Side, tier: Tier) -> Surroundings {
  row = kitchen.row(side, tier)
  var around = Surroundings {
    wall: kitchen.room.wall(side),
    row,
    tier,
    obstacles: obstacles.in_row(kitchen, side, tier),
  }

  for unit in row.units {
    if unit.product.kind != :hood { around.anchors.extend([unit.at, unit.end()]) }
    if unit.product.kind == :over_fridge { around.high_anchors.extend([unit.at, unit.end()]) }
    if unit.product.kind == :dishwasher { around.dishwashers.extend([unit.at, unit.end()]) }
    if unit.product.kind is :range | :fridge { around.freestanding.extend([unit.at, unit.end()]) }
  }

  for (end, at) in [(Hand.left, row.bounds.from), (Hand.right, row.bounds.to)] {
    corner = kitchen.room.corner_at(side, end)
    if corner is some(hand) and kitchen.room.corner_product(hand, tier) is not none {
      around.anchors.push(at)
    } else if corner is not none or kitchen.room.ends_at_wall(side, end) {
      around.stops.push(at)
    }
  }

  around
}

// Returns where the span that starts at `from` stops, and what's in it.
fn Surroundings.next_span(self, from: Int, limit: Int) -> (Int, Content) {
  proved require from < limit
  claim from < result.0 <= limit and result.1 is :filler | :open | :blocked(_)
  claim if result.1 == :filler { result.0 - from < narrowest }

  // The filler beside an over-fridge cabinet passes over the refrigerator, as the cabinet does.
  high = Surroundings { ..self, obstacles: @obstacles.filter(it => it.cause != :tall(:fridge)) }
  far = high.next_edge(from, limit)
  if (@high_anchors.has(from) or @high_anchors.has(far)) and high.content(from, far) == :filler {
    return (far, :filler)
  }

  to = @next_edge(from, limit)
  (to, @content(from, to))
}

fn Surroundings.next_edge(self, after: Int, limit: Int) -> Int {
  edges = @obstacles.flat_map(it => [it.from, it.to])
  edges.filter(edge => after < edge < limit).min() else limit
}

// A gap becomes a filler if it's too narrow for any cabinet, and a strip could be fixed across it.
fn Surroundings.content(self, from: Int, to: Int) -> Content {
  if @obstacles.first_where(it => it.from <= from < it.to) is some(obstacle) {
    return :blocked(obstacle.cause)
  }

  is_enclosed = [from, to].all(edge => @is_closed_at(edge))
  is_anchored = @anchors.has(from) or @anchors.has(to)
  if to - from < narrowest and is_enclosed and is_anchored { :filler } else { :open }
}

fn Surroundings.is_closed_at(self, edge: Int) -> Bool {
  @anchors.has(edge)
    or @stops.has(edge)
    or @obstacles.any(it => it.cause is :tall(_) and (it.from == edge or it.to == edge))
}

// Whether there's a dishwasher at one end of a gap, and nothing to hold up its countertop. A filler
// would be fixed to whatever is at its `far` end.
fn Surroundings.needs_panel(self, near: Int, far: Int, content: Content) -> Bool {
  @dishwashers.has(near) and (content == :open or (content == :filler and @freestanding.has(far)))
}

fn is_over_opening(wall: Wall, row: Row, tier: Tier, filler: Extent) -> Bool {
  wall.openings.any(
    it => filler.overlaps(it.x()) and filler_height(wall, row, tier, filler).overlaps(it.z())
  )
}

// A filler is as tall as the shorter of its neighbors, and stops above the toe kick.
pub fn filler_height(wall: Wall, row: Row, tier: Tier, x: Extent) -> Extent {
  (left, right) = (heights_at(wall, row, tier, x.from), heights_at(wall, row, tier, x.to))
  Extent(max(max(left.0, right.0), toe_kick), min(left.1, right.1))
}

// Returns the bottom and the top of what a filler meets at one of its edges.
fn heights_at(wall: Wall, row: Row, tier: Tier, edge: Int) -> (Int, Int) {
  if row.units.first_where(unit => unit.at == edge or unit.end() == edge) is some(unit) {
    return heights_of(unit.product.kind)
  }

  if edge == 0 or edge == wall.length { (0, ceiling) } else { (tier.bottom, tier.top) }
}

// Returns what's on one side of a span, directly or across a filler. That's none at the wall's end.
pub fn beside(row: [Span], position: Size, hand: Hand) -> Span? {
  next = try row.get(position + hand.sign())
  if next.content == :filler { row.get(position + 2 * hand.sign()) } else { next }
}

// Returns each open gap and filler as it was before its panels were taken from it, since a panel
// never stops a piece.
pub fn free_space(row: [Span]) -> List<Extent> {
  var found = List<Extent>()
  for index, span in row {
    if span.content is not :open | :filler | :panel(_) { continue }
    previous = row.get(index - 1)?.content
    if previous == :panel(:right)
        or (span.content == :panel(:left) and previous is some(:open | :filler)) {
      found[found.size - 1].to = span.to
    } else {
      found.push(Extent(span.from, span.to))
    }
  }

  found
}
