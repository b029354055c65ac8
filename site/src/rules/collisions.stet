// Opens each door and drawer in turn, with the rest shut, to see what it runs into.
import ./catalog { Hand, base_height }
import ./fronts
import ./inches { inch }
import ./kitchen { Kitchen, Spot }
import ./pieces { Piece }
import ./room { Room, Side, ceiling }
import ./row { longest_wall }
import ./space { Block, Extent }
import ./sweep

pub const wall_thickness = 4 * inch + 4
pub const end_wall_length = 34 * inch

// What can be hit: another cabinet or appliance, or a wall of the room.
pub type Target = cabinet(Spot) | wall

// Some door or drawer of `mover` hits some part of `target`.
pub data Collision { mover: Spot, target: Target }

pub type Part = handle | front | side | countertop

type Solid { owner: Target, part: Part, block: Block }

// One front meeting one part. `front` is its index in the piece, and `block` is in the piece's
// frame.
pub data Hit { collision: Collision, front: Size, part: Part, block: Block }

pub fn find(kitchen: Kitchen) -> List<Collision> {
  var found = List<Collision>()
  for hit in hits(kitchen) {
    if not found.has(hit.collision) { found.push(hit.collision) }
  }

  found
}

// This is quicker than `find`, since it opens only one cabinet.
pub fn Collision.happens_in(self, kitchen: Kitchen) -> Bool {
  all = pieces.of(kitchen)
  mover = all.first_where(piece => piece.spot == @mover) else return false
  hits_of(mover, solids(kitchen.room, all, mover.side)).any(hit => hit.collision == self)
}

pub fn hits(kitchen: Kitchen) -> List<Hit> {
  all = pieces.of(kitchen)
  var found = List<Hit>()
  for side in kitchen.room.shape.sides {
    in_the_room = solids(kitchen.room, all, side)
    for piece in all {
      if piece.side == side { found.append(hits_of(piece, in_the_room)) }
    }
  }

  found
}

fn hits_of(piece: Piece, in_the_room: [Solid]) -> List<Hit> {
  // Only a handle swings outside its cabinet's width, so most of the room can be ruled out at once.
  lane = piece.body.x.inset(-fronts.longest_reach)
  nearby = in_the_room.filter(solid => solid.block.x.overlaps(lane))
  var found = List<Hit>()
  for index, front in piece.fronts {
    for solid in nearby {
      if sweep.hits(front, solid.block) and solid.owner != :cabinet(piece.spot) {
        collision = Collision { mover: piece.spot, target: solid.owner }
        found.push(Hit { collision, front: index, part: solid.part, block: solid.block })
      }
    }
  }

  found
}

// Returns everything that a door on one wall could hit, in that wall's frame.
fn solids(room: Room, all: [Piece], seen_from: Side) -> List<Solid> {
  var found = walls(room, seen_from).map(block => Solid { owner: :wall, part: :side, block })
  for piece in all {
    for (part, block) in parts_of(piece) {
      seen = block.in_room(room, piece.side).on_wall(room, seen_from)
      found.push(Solid { owner: :cabinet(piece.spot), part, block: seen })
    }
  }

  found
}

fn parts_of(piece: Piece) -> List<(Part, Block)> {
  var parts: List<(Part, Block)> = [(:side, piece.body)]
  for front in piece.fronts {
    parts.push((:front, front.panel))
    if front.handle is some(handle) { parts.push((:handle, handle)) }
  }

  if piece.product.kind.has_countertop() {
    slab = Extent(base_height, catalog.counter_height)
    parts.push(
      (:countertop, Block { x: piece.body.x, y: Extent(0, catalog.counter_depth), z: slab })
    )
  }

  parts
}

// Nobody has measured the wall that a run ends at, so it's taken to be longer than any of that
// run's doors. The other walls' doors meet it as it's drawn.
fn walls(room: Room, seen_from: Side) -> List<Block> {
  (behind, z) = (Extent(-wall_thickness, 0), Extent(0, ceiling))
  var found = List<Block>()
  for side in room.shape.sides {
    var blocks: List<Block> = [Block { x: Extent(0, room.wall(side).length), y: behind, z }]
    y = Extent(0, if side == seen_from { longest_wall } else { end_wall_length })
    for end in Hand.all {
      x = if end == :left { behind } else { behind.short_of(room.wall(side).length) }
      if room.ends_at_wall(side, end) { blocks.push(Block { x, y, z }) }
    }

    for block in blocks {
      found.push(block.in_room(room, side).on_wall(room, seen_from))
    }
  }

  found
}
