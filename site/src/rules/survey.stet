// All that the drawings need to know about a kitchen, worked out once.
import ./collisions { Collision, Hit, Part }
import ./countertops { Countertop }
import ./fillers { Filler }
import ./kitchen { Kitchen, Spot }
import ./pieces { Piece }
import ./space { Block }
import ./sweep

// A front that can't open all the way. `opening` is how far it gets, from 0 to 1, and `block` is
// the part that stops it, in the room's frame.
pub data Jam { collision: Collision, front: Size, part: Part, block: Block, opening: F64 }

pub data Survey {
  kitchen: Kitchen,
  pieces: List<Piece>,
  fillers: List<Filler>,
  countertops: List<Countertop>,
  jams: List<Jam> = [],
}

pub fn Survey.new(kitchen: Kitchen) -> Survey {
  var survey = Survey {
    kitchen,
    pieces: pieces.of(kitchen),
    fillers: fillers.of(kitchen),
    countertops: countertops.of(kitchen),
  }

  survey.jams = collisions.hits(kitchen).map(hit => survey.measure(hit))
  survey
}

fn Survey.measure(self, hit: Hit) -> Jam {
  mover = @piece(hit.collision.mover) else panic("only a piece can hit anything")
  Jam {
    collision: hit.collision,
    front: hit.front,
    part: hit.part,
    block: hit.block.in_room(@kitchen.room, mover.side),
    opening: sweep.opening_before(mover.fronts[hit.front], hit.block),
  }
}

pub fn Survey.piece(self, spot: Spot) -> read Piece? {
  @pieces.first_where(piece => piece.spot == spot)
}

// Returns how far a front opens before it first hits something, or none if it never does.
pub fn Survey.limit(self, spot: Spot, front: Size) -> F64? {
  @jams
    .filter(jam => jam.collision.mover == spot and jam.front == front)
    .map(jam => jam.opening)
    .min()
}

// Returns the first contact of a collision.
pub fn Survey.worst_jam(self, collision: Collision) -> Jam? {
  @jams.filter(jam => jam.collision == collision).min_by(jam => jam.opening)
}
