// What the homeowner has measured: the walls, and what's in them.
import json { Json }
import ./catalog { Hand, Kind, Product, Tier }
import ./inches { foot, inch }
import ./row { Position, Stretch, longest_wall }
import ./space { Extent }

pub table Side | label: Str {
  left         | "Left wall"
  back         | "Back wall"
  right        | "Right wall"
}

// `sides` are the walls that have cabinets. In a galley, the back wall only sets the room's width.
pub table Shape | label: Str | sides: [Side] {
  one_wall      | "One wall" | [:back]
  left_l        | "Left L"   | [:left, :back]
  right_l       | "Right L"  | [:back, :right]
  u             | "U shape"  | [:left, :back, :right]
  galley        | "Galley"   | [:left, :right]
}

// The shortest wall has room for a countertop to come out from each end.
pub const shortest_wall = 2 * catalog.counter_depth
pub type WallLength = Int where shortest_wall <= it <= longest_wall

// The wall that a run ends at is measured out into the room from the run's own wall.
pub const shortest_end_wall = 2 * foot
pub type EndLength = Int where shortest_end_wall <= it <= longest_wall

pub const wall_thickness = 4 * inch + 4
pub const ceiling = 8 * foot
pub type Height = Int where 0 <= it <= ceiling

pub table OpeningKind | label: Str {
  window              | "Window"
  doorway             | "Doorway"
}

// An opening is measured to the outside of its trim.
pub data Opening { kind: OpeningKind, at: Position, width: Position, sill: Height, top: Height }

pub fn Opening.end(self) -> Int { @at + @width }

// Like a block's, an opening's `x` is along its wall, and its `z` is up from the floor.
pub fn Opening.x(self) -> Extent { Extent(@at, @end()) }

pub fn Opening.z(self) -> Extent { Extent(@sill, @top) }

// `plumbing` is the middle of the sink's drain. An end that isn't a corner meets another wall,
// unless it's among `open_ends`. `left_end` and `right_end` are the lengths of those other walls,
// if they've been measured.
pub data Wall {
  length: WallLength,
  openings: List<Opening> = [],
  plumbing: Position? = none,
  open_ends: List<Hand> = [],
  left_end: EndLength? = none,
  right_end: EndLength? = none,
}

pub fn Wall.end_length(self, end: Hand) -> EndLength? {
  if end == :left { @left_end } else { @right_end }
}

pub fn Wall.measure_end(edit self, end: Hand, length: EndLength?) {
  if end == :left { @left_end = length } else { @right_end = length }
}

// Whatever would be left past the end of a shorter wall is brought back onto it.
pub fn Wall.resize(edit self, length: WallLength) {
  @length = length
  @plumbing = @plumbing.map(at => min(at, length))
  for edit opening in @openings {
    opening.width = min(opening.width, length)
    opening.at = min(opening.at, length - opening.width)
  }
}

pub fn Wall.set_open(edit self, end: Hand, is_open: Bool) {
  @open_ends.retain(other => other != end)
  if is_open { @open_ends.push(end) }
}

// A new opening has a usual size, and is in the middle of the wall until it's measured.
pub fn Wall.add_opening(edit self, kind: OpeningKind) {
  (width, sill) = (3 * foot, if kind == :window { 42 * inch } else { 0 })
  @openings.push(Opening { kind, at: (@length - width) / 2, width, sill, top: 82 * inch })
}

pub table Corner | label: Str {
  closed         | "Closed off"
  susan          | "Lazy Susan"
  blind          | "Blind cabinet"
}

pub table corner_kind(corner: Corner, tier: Tier) -> Kind? {
  :closed | _      => none
  :susan  | :base  => :base_susan
  :susan  | :upper => :wall_susan
  :blind  | :base  => :base_blind
  :blind  | :upper => :wall_blind
}

pub data Corners { base: Corner = :closed, upper: Corner = :closed }

pub data Room {
  shape: Shape,
  left: Wall = Wall { length: 9 * foot },
  back: Wall = Wall { length: 12 * foot },
  right: Wall = Wall { length: 9 * foot },
  left_corner: Corners = Corners {},
  right_corner: Corners = Corners {},
}

pub Room is Json

pub fn Room.wall(self, side: Side) -> edit Wall {
  match side {
    :left => @left
    :back => @back
    :right => @right
  }
}

pub fn Room.chosen_corner(self, hand: Hand, tier: Tier) -> edit Corner {
  match (hand, tier) {
    (:left, :base) => @left_corner.base
    (:left, :upper) => @left_corner.upper
    (:right, :base) => @right_corner.base
    (:right, :upper) => @right_corner.upper
  }
}

pub table has_corner(shape: Shape, hand: Hand) -> Bool {
  :left_l or :u  | :left  => true
  :right_l or :u | :right => true
  _              | _      => false
}

// Returns which of the room's two corners is at this end of a wall, if either is.
pub fn Room.corner_at(self, side: Side, end: Hand) -> Hand? {
  hand: Hand = match (side, end) {
    (:back, :left) | (:left, :right) => :left
    (:back, :right) | (:right, :left) => :right
    else => return none
  }

  if has_corner(@shape, hand) { hand } else { none }
}

pub fn Room.ends_at_wall(self, side: Side, end: Hand) -> Bool {
  @corner_at(side, end) is none and not @wall(side).open_ends.has(end)
}

// Returns how much of a wall a corner takes. A blind cabinet runs along the back wall.
fn Corner.reach(self, side: Side, tier: Tier) -> Int {
  kind = corner_kind(self, tier) else return tier.depth
  if self == :blind and side != :back { tier.depth } else { kind.usual * inch }
}

pub fn Room.corners_fit(self, tier: Tier) -> Bool {
  @chosen_reach(:left, tier) + @chosen_reach(:right, tier) <= @back.length
}

fn Room.chosen_reach(self, hand: Hand, tier: Tier) -> Int {
  if has_corner(@shape, hand) { @chosen_corner(hand, tier).reach(:back, tier) } else { 0 }
}

// Corners are closed off while the back wall is too short for the cabinets that were chosen.
pub fn Room.corner(self, hand: Hand, tier: Tier) -> Corner {
  if @corners_fit(tier) { @chosen_corner(hand, tier) } else { :closed }
}

pub fn Room.corner_product(self, hand: Hand, tier: Tier) -> Product? {
  if not has_corner(@shape, hand) { return none }
  kind = try corner_kind(@corner(hand, tier), tier)
  kind.product(kind.usual, hinge: hand)
}

fn Room.reach(self, side: Side, end: Hand, tier: Tier) -> Int {
  @corner(@corner_at(side, end) else return 0, tier).reach(side, tier)
}

// Returns the part of a wall that its corners leave free.
pub fn Room.bounds(self, side: Side, tier: Tier) -> Stretch {
  claim result.to <= @wall(side).length

  Stretch { from: @reach(side, :left, tier), to: @wall(side).length - @reach(side, :right, tier) }
}
