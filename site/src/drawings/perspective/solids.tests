import ../../rules/space { Extent }

const eye = Vector(5.0, 100.0, 30.0)

fn cube(y: Int, paint: Paint) -> Solid {
  Solid(
    Cuboid(Block { x: Extent(0, 10), y: Extent(y, y + 10), z: Extent(0, 10) })
      .faces_seen(eye, paint)
  )
}

test "only a cube's front and top are painted, and the nearest cube comes last" {
  faces = back_to_front([cube(10, :steel), cube(20, :jam), cube(0, :wall)], eye)
  expect faces.map(face => face.paint) == [:wall, :wall, :steel, :steel, :jam, :jam]
  expect faces[0].corners.all(corner => corner.y == 10.0)
    and faces[1].corners.all(corner => corner.z == 10.0)
}
