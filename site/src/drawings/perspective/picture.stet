// The kitchen in 3D.
import ../../rules/room { ceiling }
import ../../rules/space { Block, Extent }
import ../../rules/survey { Survey }
import ../doors { Doors }
import ../frame
import ./camera { Camera }
import ./scene
import ./solids { Cuboid }

pub view Picture(survey: Survey, turn: Int = 0, doors: Doors = Doors {}) {
  live lens = Camera(survey.kitchen.room, turn)
  live faces = scene.faces(survey, doors, @lens.eye)

  room = survey.kitchen.room
  whole = Block {
    x: Extent(0, room.back.length),
    y: Extent(0, frame.floor_depth(room)),
    z: Extent(-24, ceiling),
  }

  outline = Cuboid(whole).corners.map(corner => @lens.project(corner))
  (left, width) = spread(outline.map(it => it.0))
  (top, height) = spread(outline.map(it => it.1))

  <svg
    class="drawing"
    role="img"
    aria-label="The kitchen in 3D"
    viewBox="{left} {top} {width} {height}"
  >
    for i, face in @faces key i {
      [a, b, c, d] = face.corners.map(corner => @lens.project(corner)) else continue
      <path
        class="in-{face.paint.name}"
        style.--shade="{face.shade}%"
        d="M {a.0} {a.1} {b.0} {b.1} {c.0} {c.1} {d.0} {d.1} Z"
      />
    }
  </svg>
}

// Returns the least of some numbers, and how far it is from the greatest.
fn spread(numbers: [F64]) -> (F64, F64) {
  least = numbers.min() else return (0.0, 0.0)
  (least, (numbers.max() else least) - least)
}
