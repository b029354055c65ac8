// Puts the parts of a kitchen in their places in the room.
import ../../rules/fronts { Front }
import ../../rules/inches { inch }
import ../../rules/room { Room, Side }
import ../../rules/space { Extent }
import ../../rules/survey { Survey }
import ../doors { Doors }
import ../frame
import ./camera { Vector }
import ./parts { Part, film, part }
import ./solids { Cuboid, Face, Solid }

type Scene { room: read Room, eye: Vector }

// Returns all that the eye can see, in the order to paint it.
pub fn faces(survey: Survey, doors: Doors, eye: Vector) -> List<Face> {
  scene = Scene { room: survey.kitchen.room, eye }
  var all = survey.fillers.map(filler => Solid(scene.still(filler.side, parts.of_filler(filler))))
  for piece in survey.pieces {
    all.push(Solid(scene.still(piece.side, parts.of_body(piece))))
  }

  for panel in survey.panels {
    all.push(Solid(scene.still(panel.side, [Part { paint: :finish, block: panel.block() }])))
  }

  for top in survey.countertops {
    slab = Part { paint: :stone, block: top.slab() }
    all.push(Solid(scene.still(top.side, [slab])))
  }

  for piece in survey.pieces {
    fittings = parts.on_top_of(piece)
    if not fittings.is_empty() { all.push(Solid(scene.still(piece.side, fittings))) }
    for index, front in piece.fronts {
      (openness, is_jammed) = doors.pose(survey, piece, index)
      all.push(Solid(scene.moving(piece.side, front, openness, is_jammed)))
    }
  }

  scene.empty_room() + solids.back_to_front(all, eye)
}

// A wall that's seen from outside is left out, so that it doesn't hide the room.
fn Scene.empty_room(self) -> List<Face> {
  out = Extent(0, frame.floor_depth(@room))
  var floor: List<Part> = [part(:floor, Extent(0, @room.back.length), out, Extent(-2 * inch, 0))]
  for x in 8 * inch..@room.back.length by 8 * inch {
    floor.push(part(:seam, film(x), out, film(0)))
  }

  var found = @still(:back, floor)
  for side in @room.shape.sides {
    if @faces_eye(side, Vector(0.0, 0.0, 0.0), Vector(0.0, 1.0, 0.0)) {
      found.append(@still(side, parts.of_wall(@room.wall(side))))
    }
  }

  found
}

fn Scene.still(self, side: Side, all: [Part]) -> List<Face> {
  all.flat_map(
    it => Cuboid {
      corners: Cuboid(it.block).corners.map(point => @in_room(side, point)),
    }.faces_seen(@eye, it.paint)
  )
}

fn Scene.moving(self, side: Side, front: Front, openness: F64, is_jammed: Bool) -> List<Face> {
  var all = parts.of_front(front, openness, is_jammed)
  panel = Cuboid(front.panel).corners.map(point => opened(front, openness, point))
  if not @faces_eye(side, panel[0], panel[2]) { all.reverse() }
  all.flat_map(it => {
    corners = Cuboid(it.block).corners.map(point => @in_room(side, opened(front, openness, point)))
    Cuboid { corners }.faces_seen(@eye, it.paint)
  })
}

// Whether the eye is in front of a surface, given a point behind it and one on it.
fn Scene.faces_eye(self, side: Side, behind: Vector, surface: Vector) -> Bool {
  at = @in_room(side, surface)
  at.minus(@in_room(side, behind)).dot(@eye.minus(at)) > 0.0
}

fn Scene.in_room(self, side: Side, point: Vector) -> Vector {
  match side {
    :back => point
    :left => Vector(point.y, F64(@room.left.length) - point.x, point.z)
    :right => Vector(F64(@room.back.length) - point.y, point.x, point.z)
  }
}

// Returns where a point of a front has gone once that's partly open.
fn opened(front: Front, openness: F64, point: Vector) -> Vector {
  (x, face, foot) = (front.panel.x, F64(front.panel.y.to), F64(front.panel.z.from))
  angle = (90.0 * openness).to_radians()
  match front.motion {
    :fixed => point
    :slides(travel) => Vector(point.x, point.y + F64(travel) * openness, point.z)
    :swings(hinge) => {
      pivot = F64(if hinge == :left { x.from } else { x.to })
      (along, out) = turned(point.x - pivot, point.y - face, -F64(hinge.sign()) * angle)
      Vector(pivot + along, face + out, point.z)
    }
    :drops => {
      (up, out) = turned(point.z - foot, point.y - face, angle)
      Vector(point.x, face + out, foot + up)
    }
  }
}

fn turned(a: F64, b: F64, angle: F64) -> (F64, F64) {
  (a * angle.cos() - b * angle.sin(), a * angle.sin() + b * angle.cos())
}
