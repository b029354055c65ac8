// Turns boxes into the faces that the eye can see, and puts them in the order to paint them.
import ../../rules/space { Block }
import ./camera { Vector }

pub type Paint =
  | finish
  | recess
  | jam
  | steel
  | metal
  | dark
  | stone
  | maple
  | hollow
  | liner
  | glass
  | wall
  | casing
  | floor
  | seam

// `shade` is how much black is mixed into the paint, in percent.
pub data Face { corners: List<Vector>, paint: Paint, shade: Int }

// A box's corners are numbered in binary, with a bit each for x, y and z.
pub data Cuboid { corners: List<Vector> }

pub fn Cuboid.new(block: Block) -> Cuboid {
  var corners = List<Vector>()
  for z in [block.z.from, block.z.to] {
    for y in [block.y.from, block.y.to] {
      for x in [block.x.from, block.x.to] { corners.push(Vector(F64(x), F64(y), F64(z))) }
    }
  }

  Cuboid { corners }
}

// Each side has its four corners, and then the corner that's straight behind the first.
const sides = [
  [0, 2, 6, 4, 1],
  [1, 3, 7, 5, 0],
  [0, 1, 5, 4, 2],
  [2, 3, 7, 6, 0],
  [0, 1, 3, 2, 4],
  [4, 5, 7, 6, 0],
]

const toward_light = Vector(0.15, 0.65, 0.75)

pub fn Cuboid.faces_seen(self, eye: Vector, paint: Paint) -> List<Face> {
  var faces = List<Face>()
  for side in sides {
    first = @corners[side[0]]
    outward = first.minus(@corners[side[4]])
    if outward.dot(eye.minus(first)) <= 0.0 { continue }
    light = outward.dot(toward_light) / outward.dot(outward).sqrt()
    shade = (12.0 - 16.0 * light).to_int_clamped(0, 100)
    faces.push(Face { corners: side[..4].map(i => @corners[i]), paint, shade })
  }

  faces
}

// Something that's painted as a whole, such as a cabinet or a door. Its own faces are in order.
pub type Solid { faces: List<Face>, low: Vector, high: Vector }

pub fn Solid.new(faces: List<Face>) -> Solid {
  var low = Vector(1.0, 1.0, 1.0).times(F64.infinity()), high = low.times(-1.0)
  for face in faces {
    for point in face.corners {
      low = Vector(min(low.x, point.x), min(low.y, point.y), min(low.z, point.z))
      high = Vector(max(high.x, point.x), max(high.y, point.y), max(high.z, point.z))
    }
  }

  Solid { faces, low, high }
}

// One solid can only hide another if it's on the eye's side of every plane that lies between them.
fn Solid.may_hide(self, other: Solid, eye: Vector) -> Bool {
  verdicts = [
    is_nearer(@low.x, @high.x, other.low.x, other.high.x, eye.x),
    is_nearer(@low.y, @high.y, other.low.y, other.high.y, eye.y),
    is_nearer(@low.z, @high.z, other.low.z, other.high.z, eye.z),
  ]
  verdicts.has(true) and not verdicts.has(false)
}

// Returns none if the two overlap along this axis.
fn is_nearer(low: F64, high: F64, other_low: F64, other_high: F64, eye: F64) -> Bool? {
  if high <= other_low + 0.5 {
    eye < high
  } else if other_high <= low + 0.5 {
    eye > low
  } else {
    none
  }
}

// Returns all the faces, with each solid's after those of the solids that it may hide.
pub fn back_to_front(solids: [Solid], eye: Vector) -> List<Face> {
  var faces = List<Face>(), is_visited = List.filled(solids.size, false)
  for index in 0..solids.size { visit(solids, index, eye, edit is_visited, edit faces) }
  faces
}

fn visit(
  solids: [Solid],
  index: Size,
  eye: Vector,
  edit is_visited: List<Bool>,
  edit faces: List<Face>,
) {
  if is_visited[index] { return }
  is_visited[index] = true
  for behind, other in solids {
    if not is_visited[behind] and solids[index].may_hide(other, eye) {
      visit(solids, behind, eye, edit is_visited, edit faces)
    }
  }

  faces.extend(solids[index].faces)
}
