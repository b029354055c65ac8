// All that the drawings need to know about a kitchen, worked out once.
import ./collisions { Collision, Hit, Part }
import ./countertops { Countertop }
import ./end_panels { EndPanel }
import ./fillers { Filler }
import ./kitchen { Kitchen, Spot }
import ./pieces { Piece }
import ./fronts { Motion }
import ./inches { foot }
import ./space { Block, Extent }
import ./sweep

// A front that can't open all the way. `openness` is how far it gets, from 0 to 1, and `at` is a
// point on the plan, on the part that stops it. `front` is its index in its piece, and `z` is how
// high it hangs.
pub data Jam {
  collision: Collision,
  front: Size,
  z: Extent,
  motion: Motion,
  part: Part,
  at: (Int, Int),
  openness: F64,
}

pub data Survey {
  kitchen: Kitchen,
  pieces: List<Piece>,
  fillers: List<Filler>,
  panels: List<EndPanel>,
  countertops: List<Countertop>,
  jams: List<Jam> = [],
}

pub fn Survey.new(kitchen: Kitchen) -> Survey {
  var survey = Survey {
    kitchen,
    pieces: pieces.of(kitchen),
    fillers: fillers.of(kitchen),
    panels: end_panels.of(kitchen),
    countertops: countertops.of(kitchen),
  }

  survey.jams = collisions.hits(kitchen).map(hit => survey.measure(hit))
  survey
}

fn Survey.measure(self, hit: Hit) -> Jam {
  mover = @piece(hit.collision.mover) else panic("only a piece can hit anything")
  front = mover.fronts[hit.front]
  contact = Block {
    ..hit.block,
    x: hit.block.x.nearest_to(front.panel.x.middle()),
    y: hit.block.y.nearest_to(front.panel.y.to + foot),
  }.in_room(@kitchen.room, mover.side)

  Jam {
    collision: hit.collision,
    front: hit.front,
    z: front.panel.z,
    part: hit.part,
    motion: front.motion,
    at: (contact.x.from, contact.y.from),
    openness: sweep.openness_before(front, hit.block),
  }
}

pub fn Survey.piece(self, spot: Spot) -> read Piece? {
  @pieces.first_where(piece => piece.spot == spot)
}

// Returns how far a front opens before it first hits something, or none if it never does.
pub fn Survey.limit(self, spot: Spot, front: Size) -> F64? {
  @jams
    .filter(jam => jam.collision.mover == spot and jam.front == front)
    .map(jam => jam.openness)
    .min()
}

// Returns one jam for each collision, which is the one that opens least.
pub fn Survey.first_contacts(self) -> List<Jam> {
  var worst = Map<Collision, Jam>()
  for jam in @jams {
    edit known = worst.get_or_insert(jam.collision, jam)
    if jam.openness < known.openness { known = jam }
  }

  worst.values()
}

// Collisions are lettered, since cabinets are numbered. After Z comes AA.
pub fn letter(index: Size) -> Text { "{Char(u8('A') + u8(index % 26))}".repeat(index / 26 + 1) }
