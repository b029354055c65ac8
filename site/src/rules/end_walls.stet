// The walls that runs end at. The door check, the warnings and the plan all take them from here.
import ./catalog { Hand }
import ./inches { inch }
import ./room { Room, Side, ceiling, wall_thickness }
import ./space { Block, Extent }

const assumed_length = 34 * inch

// `block` is in the frame of the run's own wall, which is `side`.
pub data EndWall { side: Side, block: Block, is_measured: Bool }

pub fn of(room: Room) -> List<EndWall> { room.shape.sides.flat_map(side => of_run(room, side)) }

pub fn of_run(room: Room, side: Side) -> List<EndWall> {
  (wall, behind) = (room.wall(side), Extent(-wall_thickness, 0))
  Hand.all.filter(end => room.ends_at_wall(side, end)).map(end => {
    x = if end == :left { behind } else { behind.short_of(wall.length) }
    y = Extent(0, wall.end_length(end) else assumed_length)
    EndWall {
      side,
      block: Block { x, y, z: Extent(0, ceiling) },
      is_measured: wall.end_length(end) is not none,
    }
  })
}
