// Decides what each gap in a row becomes: a filler, a dishwasher's panel, or nothing at all.
import ./catalog { Hand, Kind, Tier, heights_of, narrowest, panel_thickness }
import ./fronts { toe_kick }
import ./kitchen { Kitchen }
import ./obstacles { Obstacle }
import ./room { Side, Wall, ceiling }
import ./space { Extent }
import ./spans { Content, Span }

// `x` is the whole of it. `rest` is what any panels leave, and is a filler, open or blocked.
pub type Gap { pub readonly x: Extent, pub readonly rest: Span }
  claim @rest.from == @x.from or @rest.from == @x.from + panel_thickness
  claim @rest.to == @x.to or @rest.to == @x.to - panel_thickness
  claim @rest.from <= @rest.to and @rest.content is :filler(_) | :open | :blocked(_)
  claim if @rest.content is :filler(_) { @rest.to - @rest.from < narrowest }

// One row of a kitchen, and what reaches into its height.
pub type Surroundings { kitchen: read Kitchen, side: Side, tier: Tier, obstacles: List<Obstacle> }

pub fn Surroundings.new(kitchen: Kitchen, side: Side, tier: Tier) -> Surroundings {
  Surroundings { kitchen, side, tier, obstacles: obstacles.in_row(kitchen, side, tier) }
}

pub fn Surroundings.wall(self) -> read Wall { @kitchen.room.wall(@side) }

// Returns the first gap of the space that's free between `from` and `limit`.
pub fn Surroundings.next_gap(self, from: Int, limit: Int) -> Gap {
  proved require from < limit
  claim result.x.from == from and from < result.x.to <= limit
  claim spans.hides_nothing(result.rest, @wall())

  x = up_to_next_edge(@obstacles, from, limit)
  whole = @filler_over_fridge(from, limit) else @filler_across(x, @obstacles) else @unfilled(x)
  Gap { x: Extent(whole.from, whole.to), rest: @less_panels(whole) }
}

// An over-fridge cabinet's filler passes over the refrigerator, as the cabinet does. So the gap
// beside one is first tried as if no refrigerator were there.
fn Surroundings.filler_over_fridge(self, from: Int, limit: Int) -> Span? {
  if not @obstacles.any(it => it.cause == :tall(:fridge)) { return none }
  others = @obstacles.filter(it => it.cause != :tall(:fridge))
  x = up_to_next_edge(others, from, limit)
  if @is_beside(x, :over_fridge) { @filler_across(x, others) } else { none }
}

// This is the filler rule. A gap becomes one if it's too narrow for any cabinet, and a strip could
// be fixed across it without hiding a window.
fn Surroundings.filler_across(self, x: Extent, in_the_way: [Obstacle]) -> Span? {
  if x.size() >= narrowest or obstacle_at(in_the_way, x.from) is not none { return none }

  (left, right) = (@neighbor(x.from, :left), @neighbor(x.to, :right))
  is_anchored = anchors_a_filler(left) or anchors_a_filler(right)
  is_enclosed = closes_a_gap(left, x.from, in_the_way) and closes_a_gap(right, x.to, in_the_way)
  if not is_anchored or not is_enclosed { return none }

  // It's as tall as the shorter of its neighbors, and stops above the toe kick. A tall one can
  // reach a window that's above its row.
  (a, b) = (left.heights(@tier), right.heights(@tier))
  z = Extent(max(max(a.0, b.0), toe_kick), min(a.1, b.1))
  if @wall().openings.any(it => x.overlaps(it.x()) and z.overlaps(it.z())) { return none }
  Span { from: x.from, to: x.to, content: :filler(z) }
}

fn Surroundings.unfilled(self, x: Extent) -> Span {
  content: Content = match obstacle_at(@obstacles, x.from) {
    some(obstacle) => :blocked(obstacle.cause)
    none => :open
  }

  Span { from: x.from, to: x.to, content }
}

// What a gap's panels leave of it stays open or a filler, however narrow that is.
fn Surroundings.less_panels(self, gap: Span) -> Span {
  if gap.content is :blocked(_) { return gap }
  var rest = copy gap
  if rest.width() >= panel_thickness and @needs_panel(gap.from, :right, gap) {
    rest.from += panel_thickness
  }

  if rest.width() >= panel_thickness and @needs_panel(gap.to, :left, gap) {
    rest.to -= panel_thickness
  }

  rest
}

// This is the panel rule. It says whether `edge` is that `hand` of a dishwasher, with nothing to
// hold up its countertop, directly or across a filler. `next` is what's beside it, if anything is.
pub fn Surroundings.needs_panel(self, edge: Int, hand: Hand, next: Span?) -> Bool {
  if @neighbor(edge, hand.opposite()) != :piece(:dishwasher) { return false }
  across = if next is some(span) and span.content is :filler(_) { span.width() } else { 0 }
  not holds_up_a_top(@neighbor(edge + across * hand.sign(), hand))
}

// What a row has right against one side of a place. It has `nothing` at a gap or an open end.
type Neighbor = piece(Kind) | corner_cabinet | closed_corner | end_wall | nothing

fn Surroundings.neighbor(self, edge: Int, hand: Hand) -> Neighbor {
  (room, row) = (@kitchen.room, @kitchen.row(@side, @tier))
  touching = row.units.first_where(unit => edge == if hand == :left { unit.end() } else { unit.at })
  if touching is some(unit) { return :piece(unit.product.kind) }
  if edge != if hand == :left { row.bounds.from } else { row.bounds.to } { return :nothing }
  if room.ends_at_wall(@side, hand) { return :end_wall }
  corner = room.corner_at(@side, hand) else return :nothing
  if room.corner_product(corner, @tier) is none { :closed_corner } else { :corner_cabinet }
}

fn Surroundings.is_beside(self, x: Extent, kind: Kind) -> Bool {
  @neighbor(x.from, :left) == :piece(kind) or @neighbor(x.to, :right) == :piece(kind)
}

table anchors_a_filler(neighbor: Neighbor) -> Bool {
  :piece(:hood)                => false
  :piece(_) or :corner_cabinet => true
  else                         => false
}

// A filler can also close against what it can't be fixed to, such as a tall unit of the row below.
fn closes_a_gap(neighbor: Neighbor, edge: Int, in_the_way: [Obstacle]) -> Bool {
  anchors_a_filler(neighbor)
    or neighbor is :closed_corner | :end_wall
    or in_the_way.any(it => it.cause is :tall(_) and (it.from == edge or it.to == edge))
}

fn holds_up_a_top(neighbor: Neighbor) -> Bool {
  match neighbor {
    :piece(kind) => kind.group != :appliance or kind == :dishwasher
    :corner_cabinet | :closed_corner | :end_wall => true
    :nothing => false
  }
}

// Returns how far its bottom and its top are from the floor.
fn Neighbor.heights(self, tier: Tier) -> (Int, Int) {
  match self {
    :piece(kind) => heights_of(kind)
    :end_wall => (0, ceiling)
    :corner_cabinet | :closed_corner | :nothing => (tier.bottom, tier.top)
  }
}

// A gap stops wherever an obstacle starts or stops.
fn up_to_next_edge(in_the_way: [Obstacle], from: Int, limit: Int) -> Extent {
  var to = limit
  for it in in_the_way {
    if from < it.from { to = min(to, it.from) }
    if from < it.to { to = min(to, it.to) }
  }

  Extent(from, to)
}

fn obstacle_at(in_the_way: [Obstacle], at: Int) -> read Obstacle? {
  in_the_way.first_where(it => it.from <= at < it.to)
}
