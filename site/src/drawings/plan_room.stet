// The empty room, from above.
import ../rules/catalog { Hand }
import ../rules/end_walls
import ../rules/inches { foot }
import ../rules/room { Room, Side, wall_thickness }
import ../rules/space { Extent }
import ./frame
import ./shapes { Area, OnWall }

const thickness = Extent(-wall_thickness, 0)

// An end wall that isn't measured goes on in dashes to here. A mark is a foot in front of its door,
// and the deepest door, a refrigerator's, is 31 inches out.
const dashed_to = 4 * foot

pub view EmptyRoom(room: Room) {
  (width, depth) = (room.back.length, frame.plan_extents(room).1.to)

  <Area class="floor" across={Extent(0, width)} down={Extent(0, depth)}/>
  for feet in 1..=width / foot { <path class="grid" d="M {feet * foot} 0 V {depth}"/> }
  for feet in 1..=depth / foot { <path class="grid" d="M 0 {feet * foot} H {width}"/> }
  for side in room.shape.sides {
    <OnWall room={room} side={side}><WallFromAbove room={room} side={side}/></OnWall>
  }
}

view WallFromAbove(room: Room, side: Side) {
  wall = room.wall(side)

  <Area class="masonry" across={Extent(0, wall.length)} down={thickness}/>
  for end in Hand.all if room.corner_at(side, end) is not none {
    across = if end == :left { thickness } else { thickness.short_of(wall.length) }
    <Area class="masonry" across={across} down={thickness}/>
  }
  for i, end in end_walls.of_run(room, side) key i {
    (across, length) = (end.block.x, end.block.y.to)
    <Area class="masonry" across={across} down={Extent(-wall_thickness, length)}/>
    if not end.is_measured {
      <Area class="unmeasured" across={across} down={Extent(length, dashed_to)}/>
    }
  }
  for i, opening in wall.openings key i {
    <Area class="opening-{opening.kind.name}" across={opening.x()} down={thickness}/>
    if opening.kind == :window {
      <path class="line" d="M {opening.at} {thickness.middle()} h {opening.width}"/>
    }
  }
  if wall.plumbing is some(drain) {
    <circle class="drain" cx={drain} cy={thickness.middle()} r="12"/>
  }
}
