// The kitchen in 3D.
import ../../rules/inches { foot, inch }
import ../../rules/room { Room, ceiling }
import ../../rules/space { Block, Extent }
import ../../rules/survey { Survey }
import ../doors { Doors }
import ./camera { Camera, Vector }
import ./scene
import ./solids { Cuboid }

pub view Picture(survey: Survey, turn: Int = 0, doors: Doors = Doors {}) {
  live lens = Camera(survey.kitchen.room, turn)
  live faces = scene.faces(survey, doors, @lens.eye)

  outline = points_to_show(survey.kitchen.room).map(point => @lens.project(point))
  (left, width) = spread(outline.map(it => it.0))
  (top, height) = spread(outline.map(it => it.1))

  <svg
    class="drawing"
    role="img"
    aria-label="The kitchen in 3D"
    viewBox="{left} {top} {width} {height}"
  >
    for i, face in @faces key i {
      [a, b, c, d] = face.corners.map(corner => @lens.project(corner)) else continue
      <path
        class="in-{face.paint.name}"
        style.--shade="{face.shade}%"
        d="M {a.0} {a.1} {b.0} {b.1} {c.0} {c.1} {d.0} {d.1} Z"
      />
    }
  </svg>
}

// The picture is fitted to the walls and what stands along them, and may lose a corner of the
// floor.
fn points_to_show(room: Room) -> List<Vector> {
  room.shape.sides.flat_map(side => {
    run = Block {
      x: Extent(0, room.wall(side).length),
      y: Extent(0, 3 * foot),
      z: Extent(-4 * inch, ceiling),
    }

    Cuboid(run.in_room(room, side)).corners
  })
}

// Returns the least of some numbers, and how far it is from the greatest.
fn spread(numbers: [F64]) -> (F64, F64) {
  least = numbers.min() else return (0.0, 0.0)
  (least, (numbers.max() else least) - least)
}
