// Opens each door and drawer in turn, with the rest shut, to see what it runs into.
import ./catalog { Tier, base_height }
import ./countertops { Countertop }
import ./end_panels
import ./end_walls
import ./fillers
import ./fronts
import ./kitchen { Kitchen, Spot }
import ./pieces { Piece }
import ./room { Room, Side, ceiling, wall_thickness }
import ./row { longest_wall }
import ./space { Block, Extent }
import ./sweep

// What can be hit: another cabinet or appliance, or a wall of the room. A filler or a countertop
// counts as part of the nearest piece, and a panel as part of its dishwasher.
pub type Target = cabinet(Spot) | wall

// Some door or drawer of `mover` hits some part of `target`.
pub data Collision { mover: Spot, target: Target }

pub type Part = handle | front | side | countertop | filler | panel

type Solid { owner: Target, part: Part, block: Block }

// One front meeting one part. `front` is its index in the piece, and `block` is in the piece's
// frame.
pub data Hit { collision: Collision, front: Size, part: Part, block: Block }

pub fn find(kitchen: Kitchen) -> List<Collision> {
  claim every hit in hits(kitchen) { result.has(hit.collision) }
  claim every collision in result { result.count_of(collision) == 1 }

  var found = List<Collision>()
  for hit in hits(kitchen) {
    if not found.has(hit.collision) { found.push(hit.collision) }
  }

  found
}

// This is quicker than `find`, since it opens only one cabinet.
pub fn Collision.happens_in(self, kitchen: Kitchen) -> Bool {
  all = pieces.of(kitchen)
  mover = all.first_where(piece => piece.spot == @mover) else return false
  targets = all.filter(piece => @target == :cabinet(piece.spot))

  // The trim is slower to work out, and seldom the only thing that's hit.
  @is_among(mover, solids(kitchen.room, targets, mover.side))
    or @is_among(mover, seen_from_wall(kitchen.room, trim(kitchen, all), mover.side))
}

fn Collision.is_among(self, mover: Piece, in_the_room: [Solid]) -> Bool {
  hits_of(mover, in_the_room).any(hit => hit.collision == self)
}

pub fn hits(kitchen: Kitchen) -> List<Hit> {
  all = pieces.of(kitchen)
  between = trim(kitchen, all)
  var found = List<Hit>()
  for side in kitchen.room.shape.sides {
    in_the_room = solids(kitchen.room, all, side) + seen_from_wall(kitchen.room, between, side)
    for piece in all {
      if piece.side == side { found.append(hits_of(piece, in_the_room)) }
    }
  }

  found
}

// If the front hits a solid that isn't its own piece's, that's among the hits.
spec fn tells_of(found: [Hit], piece: Piece, front: fronts.Front, solid: Solid) -> Bool {
  if sweep.hits(front, solid.block) and solid.owner != :cabinet(piece.spot) {
    any hit in found {
      hit.collision == Collision { mover: piece.spot, target: solid.owner }
    }
  }
}

fn hits_of(piece: Piece, in_the_room: [Solid]) -> List<Hit> {
  // Ruling things out early never loses a hit.
  claim if piece.is_well_hung() {
    every front in piece.fronts {
      every solid in in_the_room { tells_of(result, piece, front, solid) }
    }
  }

  // Only a handle swings outside its cabinet's width, so most of the room can be ruled out at once.
  lane = piece.body.x.inset(-fronts.longest_reach)
  nearby = in_the_room.filter(solid => solid.block.x.overlaps(lane))
  var found = List<Hit>()
  for index, front in piece.fronts {
    for at, solid in nearby {
      invariant every done in piece.fronts[..index] {
        every other in nearby { tells_of(found, piece, done, other) }
      }

      invariant every other in nearby[..at] { tells_of(found, piece, front, other) }

      if sweep.hits(front, solid.block) and solid.owner != :cabinet(piece.spot) {
        collision = Collision { mover: piece.spot, target: solid.owner }
        found.push(Hit { collision, front: index, part: solid.part, block: solid.block })
      }
    }
  }

  found
}

// Returns everything that a door on one wall could hit, in that wall's frame.
fn solids(room: Room, all: [Piece], seen_from: Side) -> List<Solid> {
  var found = walls(room, seen_from).map(block => Solid { owner: :wall, part: :side, block })
  for piece in all {
    for (part, block) in parts_of(piece) {
      seen = block.in_room(room, piece.side).on_wall(room, seen_from)
      found.push(Solid { owner: :cabinet(piece.spot), part, block: seen })
    }
  }

  found
}

fn parts_of(piece: Piece) -> List<(Part, Block)> {
  var parts: List<(Part, Block)> = [(:side, piece.body)]
  for front in piece.fronts {
    parts.push((:front, front.panel))
    if front.handle is some(handle) { parts.push((:handle, handle)) }
  }

  if piece.product.kind.has_countertop() {
    slab = Extent(base_height, catalog.counter_height)
    parts.push(
      (:countertop, Block { x: piece.body.x, y: Extent(0, catalog.counter_depth), z: slab })
    )
  }

  parts
}

// Returns the fillers, the panels, and the countertop that's over no cabinet, in the room's frame.
fn trim(kitchen: Kitchen, all: [Piece]) -> List<Solid> {
  var found = fillers.of(kitchen)
    .map(it => attached(kitchen.room, all, it.side, it.tier, :filler, it.strip()))
  for panel in end_panels.of(kitchen) {
    block = panel.block().in_room(kitchen.room, panel.side)
    found.push(Solid { owner: :cabinet(panel.dishwasher), part: :panel, block })
  }

  for top in countertops.of(kitchen) {
    for x in bridges(top, all) {
      found.push(attached(kitchen.room, all, top.side, :base, :countertop, Block {
        ..top.slab(),
        x,
      }))
    }
  }

  found
}

// Returns where a countertop crosses a filler, a panel or a closed corner, or overhangs a gap.
fn bridges(top: Countertop, all: [Piece]) -> List<Extent> {
  var found = List<Extent>(), edge = top.x.from
  for piece in all {
    if piece.side == top.side and piece.tier() == :base and piece.body.x.overlaps(top.x) {
      found.push(Extent(edge, piece.body.x.from))
      edge = piece.body.x.to
    }
  }

  found.push(Extent(edge, top.x.to))
  found.filter(x => x.size() > 0)
}

// At a corner, trim can touch a piece on each wall, and then it goes with the one on its own.
fn attached(room: Room, all: [Piece], side: Side, tier: Tier, part: Part, block: Block) -> Solid {
  placed = block.in_room(room, side)
  nearest = all.min_by(piece => {
    body = piece.body.in_room(room, piece.side)
    (piece.tier() != tier, body.x.gap_to(placed.x) + body.y.gap_to(placed.y), piece.side != side)
  }) else panic("trim is fixed to something")

  Solid { owner: :cabinet(nearest.spot), part, block: placed }
}

fn seen_from_wall(room: Room, in_the_room: [Solid], side: Side) -> List<Solid> {
  in_the_room.map(solid => Solid { ..solid, block: solid.block.on_wall(room, side) })
}

// If nobody has measured the wall that a run ends at, it's taken to be longer than any of that
// run's doors. The other walls' doors meet the part that's drawn solid.
fn walls(room: Room, seen_from: Side) -> List<Block> {
  (behind, z) = (Extent(-wall_thickness, 0), Extent(0, ceiling))
  var found = List<Block>()
  for side in room.shape.sides {
    var blocks: List<Block> = [Block { x: Extent(0, room.wall(side).length), y: behind, z }]
    for end in end_walls.of_run(room, side) {
      is_as_drawn = end.is_measured or side != seen_from
      blocks.push(
        if is_as_drawn { end.block } else { Block { ..end.block, y: Extent(0, longest_wall) } }
      )
    }

    for block in blocks {
      found.push(block.in_room(room, side).on_wall(room, seen_from))
    }
  }

  found
}
