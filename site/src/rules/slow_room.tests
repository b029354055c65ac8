// A slow model of the whole door check. A fix is judged by the check that found its collision, so
// only a second opinion can show what that misses.
//
// The model stands everything in one frame, moves each front a little at a time, and tries it
// against all that's in the room. It takes the sizes of fronts, fillers, panels and countertops
// from the real code, and uses none of the check's frames, sweeps or placing of pieces.
import ./catalog { Hand, Product, Tier, depth_of, heights_of }
import ./collisions { Hit }
import ./countertops
import ./end_panels
import ./fillers
import ./fronts { Front }
import ./helpers { crowded, dishwasher_run }
import ./inches { foot, inch }
import ./kitchen { Kitchen, Slot, Spot }
import ./room { Room, Side }
import ./samples
import ./space { Block, Extent }

// East is from the left wall, and south is from the back wall.
data Point { east: F64, south: F64, up: F64 }

fn Point.minus(self, other: Point) -> Point {
  Point { east: @east - other.east, south: @south - other.south, up: @up - other.up }
}

fn Point.dot(self, other: Point) -> F64 {
  @east * other.east + @south * other.south + @up * other.up
}

// Someone who faces the left wall has the north on their right.
fn locate(measured: Room, side: Side, along: F64, out: F64, up: F64) -> Point {
  match side {
    :back => Point { east: along, south: out, up }
    :left => Point { east: out, south: F64(measured.left.length) - along, up }
    :right => Point { east: F64(measured.back.length) - out, south: along, up }
  }
}

// A box at any angle. Each of its `arms` runs from its middle to the middle of a face.
data Brick { middle: Point, arms: [Point; 3] }

fn Brick.new(block: Block, place: fn(F64, F64, F64) -> Point) -> Brick {
  (x, y, z) = (halfway(block.x), halfway(block.y), halfway(block.z))
  middle = place(x, y, z)
  Brick {
    middle,
    arms: [
      place(F64(block.x.to), y, z).minus(middle),
      place(x, F64(block.y.to), z).minus(middle),
      place(x, y, F64(block.z.to)).minus(middle),
    ],
  }
}

fn halfway(extent: Extent) -> F64 { F64(extent.from + extent.to) / 2.0 }

// Two bricks that share an axis are apart only if a face of one separates them. This is less than
// zero if they overlap.
fn distance(a: Brick, b: Brick) -> F64 {
  var widest = -1e9
  for arm in a.arms { widest = max(widest, distance_along(arm, a, b)) }
  for arm in b.arms { widest = max(widest, distance_along(arm, a, b)) }
  widest
}

fn distance_along(line: Point, a: Brick, b: Brick) -> F64 {
  var between = a.middle.minus(b.middle).dot(line).abs()
  for i in 0..3 {
    between -= a.arms[i].dot(line).abs() + b.arms[i].dot(line).abs()
  }

  between / line.dot(line).sqrt()
}

// Something that stands with its back to a wall.
data Standing { spot: Spot, side: Side, body: Block, fronts: List<Front> }

fn stand(design: Kitchen, spot: Spot, side: Side, at: Int, product: Product) -> Standing {
  (bottom, top) = heights_of(product.kind)
  body = Block {
    x: Extent(at, at + product.width),
    y: Extent(0, depth_of(product.kind)),
    z: Extent(bottom, top),
  }

  Standing { spot, side, body, fronts: fronts.of(product, body, design.style.handle) }
}

fn furniture(design: Kitchen) -> List<Standing> {
  var found = List<Standing>()
  for side in design.room.shape.sides {
    for tier in Tier.all {
      for index, unit in design.row(side, tier).units {
        found.push(stand(design, :in_row(Slot { side, tier, index }), side, unit.at, unit.product))
      }

      // A lazy Susan looks the same from both of its walls. A blind cabinet is on the back one.
      for end in Hand.all {
        hand = corner_of(design.room, side, end) else continue
        product = design.room.corner_product(hand, tier) else continue
        if side != :back and product.kind is :base_blind | :wall_blind { continue }
        at = if end == :left { 0 } else { design.room.wall(side).length - product.width }
        found.push(stand(design, :in_corner(hand, tier), side, at, Product {
          ..product,
          hinge: end,
        }))
      }
    }
  }

  found
}

fn corner_of(measured: Room, side: Side, end: Hand) -> Hand? {
  next = try Side.all.get(Int(side) + end.sign())
  if not measured.shape.sides.has(next) { return none }
  if side == :left or next == :left { Hand.left } else { Hand.right }
}

type Thing = piece(Spot) | wall | countertop | filler | panel

// Returns all that a door on one wall could hit, each with the wall that it's measured from.
fn things(design: Kitchen, own_wall: Side) -> List<(Thing, Side, Block)> {
  var found = List<(Thing, Side, Block)>()
  for it in furniture(design) {
    for block in [it.body] + it.fronts.flat_map(parts) {
      found.push((:piece(it.spot), it.side, block))
    }

    if it.body.z.to == catalog.base_height { found.push((:countertop, it.side, slab(it.body.x))) }
  }

  // Whatever is on the order list will be in the room.
  for top in countertops.of(design) { found.push((:countertop, top.side, slab(top.x))) }
  for it in fillers.of(design) {
    strip = Block { x: it.x, y: Extent(it.tier.depth - 6, it.tier.depth), z: it.z }
    found.push((:filler, it.side, strip))
  }

  for it in end_panels.of(design) {
    board = Block { x: it.x, y: Extent(0, 24 * inch), z: Extent(0, 34 * inch + 4) }
    found.push((:panel, it.side, board))
  }

  (thick, z) = (4 * inch + 4, Extent(0, 8 * foot))
  for side in design.room.shape.sides {
    wall = design.room.wall(side)
    found.push((:wall, side, Block { x: Extent(0, wall.length), y: Extent(-thick, 0), z }))

    // An end wall that isn't measured is longer than its own run's doors, and 34 inches to the
    // rest.
    guess = if side == own_wall { 10 * foot } else { 34 * inch }
    for (end, at, length) in [
      (Hand.left, -thick, wall.left_end),
      (Hand.right, Int(wall.length), wall.right_end),
    ] {
      y = Extent(0, length else guess)
      if corner_of(design.room, side, end) is none and not wall.open_ends.has(end) {
        found.push((:wall, side, Block { x: Extent(at, at + thick), y, z }))
      }
    }
  }

  found
}

fn slab(x: Extent) -> Block {
  Block { x, y: Extent(0, 25 * inch + 4), z: Extent(34 * inch + 4, 36 * inch) }
}

fn parts(front: Front) -> List<Block> { [some(front.panel), front.handle].filter_map(it => it) }

// Returns where a point of a front has gone, once that's a share of the way open.
fn opened(front: Front, share: F64, x: F64, y: F64, z: F64) -> (F64, F64, F64) {
  (cos, sin) = ((share * 90.0).to_radians().cos(), (share * 90.0).to_radians().sin())
  (left, right) = (F64(front.panel.x.from), F64(front.panel.x.to))
  (face, sill) = (F64(front.panel.y.to), F64(front.panel.z.from))
  out = y - face
  match front.motion {
    :fixed => (x, y, z)
    :slides(travel) => (x, y + share * F64(travel), z)
    :swings(:left) => (left + (x - left) * cos - out * sin, face + (x - left) * sin + out * cos, z)
    :swings(:right) =>
      (right - (right - x) * cos + out * sin, face + (right - x) * sin + out * cos, z)
    :drops => (x, face + (z - sill) * sin + out * cos, sill + (z - sill) * cos - out * sin)
  }
}

const steps = 90

fn path(measured: Room, side: Side, front: Front, part: Block) -> List<Brick> {
  List.filled_by(steps + 1, step => Brick(part, (x, y, z) => {
    (along, out, up) = opened(front, F64(step) / F64(steps), x, y, z)
    locate(measured, side, along, out, up)
  }))
}

// One of a piece's fronts, by its index, and something that it might meet.
data Meeting { front: Size, thing: Thing }

fn nearest_approaches(design: Kitchen, mover: Standing) -> Map<Meeting, F64> {
  var nearest = Map<Meeting, F64>()
  for index, front in mover.fronts {
    if front.motion == :fixed { continue }
    poses = parts(front).flat_map(part => path(design.room, mover.side, front, part))
    for (thing, side, block) in things(design, mover.side) {
      if thing == :piece(mover.spot) { continue }
      still = Brick(block, (x, y, z) => locate(design.room, side, x, y, z))
      edit least = nearest.get_or_insert(Meeting { front: index, thing }, 1e9)
      for pose in poses { least = min(least, distance(pose, still)) }
    }
  }

  nearest
}

fn meeting_of(hit: Hit) -> Meeting {
  thing: Thing = match (hit.part, hit.collision.target) {
    (:countertop, _) => :countertop
    (:filler, _) => :filler
    (:panel, _) => :panel
    (_, :cabinet(spot)) => :piece(spot)
    (_, :wall) => :wall
  }

  Meeting { front: hit.front, thing }
}

// Things that only touch come out a hair to either side of zero.
const rounding = 1e-6

// The check may miss nothing. It may err the other way by less than an eighth of an inch.
fn disagreements(design: Kitchen) -> List<(Text, Spot, Meeting)> {
  hits = collisions.hits(design)
  var found = List<(Text, Spot, Meeting)>()
  for mover in furniture(design) {
    nearest = nearest_approaches(design, mover)
    reported = hits.filter(hit => hit.collision.mover == mover.spot).map(meeting_of)
    for meeting, least in nearest {
      if least < -rounding and not reported.has(meeting) {
        found.push(("missed", mover.spot, meeting))
      }
    }

    for meeting in reported {
      if not (nearest.get(meeting) is some(least) and least < 1.0 - rounding) {
        found.push(("imagined", mover.spot, meeting))
      }
    }
  }

  found
}

test "the door check agrees with the model" (seed: u32) {
  expect disagreements(each(crowded(seed), dishwasher_run(seed))) == []
}

test "the door check agrees with the model on the samples" {
  expect disagreements(each(samples.family_u(), samples.apartment_l(), samples.narrow_galley()))
    == []
}

test "crowded kitchens have collisions of every sort" {
  var sorts = Set<(Text, Text)>()
  for seed in 0..200 {
    for collision in collisions.find(crowded(u32(seed))) {
      target = if collision.target is :cabinet(spot) { whereabouts(spot) } else { "wall" }
      sorts.add((whereabouts(collision.mover), target))
    }
  }

  // A door on the back wall can't reach a corner's cabinet, which is beside it or behind it.
  for (mover, targets) in [
    ("left", "back corner left right wall"),
    ("back", "back left right wall"),
    ("right", "back corner left right wall"),
    ("corner", "back left right"),
  ] {
    expect sorts.keys().filter(it => it.0 == mover).map(it => it.1).sorted().join(" ") == targets
  }
}

fn whereabouts(spot: Spot) -> Text {
  if spot is :in_row(slot) { slot.side.name } else { "corner" }
}
