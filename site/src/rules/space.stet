// Boxes in space. Everything in a kitchen is square to its walls, so whole numbers are exact.
//
// In a wall's frame, x runs along it from its left end, y comes out from it, and z goes up from the
// floor. The room's frame is that of the back wall.
import ./room { Room, Side }

pub data Extent { from: Int, to: Int }

pub fn Extent.new(from: Int, to: Int) -> Extent { Extent { from, to } }

pub fn Extent.around(middle: Int, size: Int) -> Extent {
  Extent(middle - size / 2, middle + size / 2)
}

pub fn Extent.size(self) -> Int { @to - @from }

pub fn Extent.middle(self) -> Int { (@from + @to) / 2 }

pub fn Extent.inset(self, margin: Int) -> Extent { Extent(@from + margin, @to - margin) }

// Measures the same extent forward from another origin.
pub fn Extent.past(self, origin: Int) -> Extent { Extent(@from - origin, @to - origin) }

// Measures the same extent backward from another origin.
pub fn Extent.short_of(self, origin: Int) -> Extent { Extent(origin - @to, origin - @from) }

// Returns the one point of it that's nearest to a position.
pub fn Extent.nearest_to(self, position: Int) -> Extent {
  Extent.around(position.clamp(@from, @to), 0)
}

pub fn Extent.gap_to(self, other: Extent) -> Int { max(0, max(@from - other.to, other.from - @to)) }

pub fn Extent.shared_with(self, other: Extent) -> Int {
  max(0, min(@to, other.to) - max(@from, other.from))
}

// Returns the parts of it that are on either side of another.
pub fn Extent.without(self, other: Extent) -> List<Extent> {
  [Extent(@from, min(@to, other.from)), Extent(max(@from, other.to), @to)].filter(
    part => part.size() > 0
  )
}

// Things that only touch don't overlap.
pub fn Extent.overlaps(self, other: Extent) -> Bool { @from < other.to and other.from < @to }

pub data Block { x: Extent, y: Extent, z: Extent }

pub fn Block.overlaps(self, other: Block) -> Bool {
  @x.overlaps(other.x) and @y.overlaps(other.y) and @z.overlaps(other.z)
}

// Returns the area of floor that both are over.
pub fn Block.area_shared_with(self, other: Block) -> Int {
  @x.shared_with(other.x) * @y.shared_with(other.y)
}

// Takes a block from a wall's frame to the room's.
pub fn Block.in_room(self, room: Room, side: Side) -> Block {
  claim result.on_wall(room, side) == self

  match side {
    :back => self
    :left => Block { x: @y, y: @x.short_of(room.left.length), z: @z }
    :right => Block { x: @y.short_of(room.back.length), y: @x, z: @z }
  }
}

// Takes a block from the room's frame to a wall's.
pub fn Block.on_wall(self, room: Room, side: Side) -> Block {
  match side {
    :back => self
    :left => Block { x: @y.short_of(room.left.length), y: @x, z: @z }
    :right => Block { x: @y, y: @x.short_of(room.back.length), z: @z }
  }
}

// Two things meet or don't, whichever wall they're seen from.
pub proof fn frames_agree(a: Block, b: Block, room: Room, side: Side) {
  claim a.on_wall(room, side).overlaps(b.on_wall(room, side)) == a.overlaps(b)
}
