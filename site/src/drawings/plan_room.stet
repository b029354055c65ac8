// The empty room, from above.
import ../rules/catalog { Hand }
import ../rules/collisions { end_wall_length, wall_thickness }
import ../rules/inches { foot }
import ../rules/room { Room, Side }
import ../rules/space { Extent }
import ./frame
import ./shapes { Area, OnWall }

const thickness = Extent(-wall_thickness, 0)
const end_wall = Extent(-wall_thickness, end_wall_length)

pub view EmptyRoom(room: Room) {
  (width, depth) = (room.back.length, frame.floor_depth(room))

  <Area class="floor" across={Extent(0, width)} down={Extent(0, depth)}/>
  for feet in 1..=width / foot { <path class="grid" d="M {feet * foot} 0 V {depth}"/> }
  for feet in 1..=depth / foot { <path class="grid" d="M 0 {feet * foot} H {width}"/> }
  for side in room.shape.sides {
    <OnWall room={room} side={side}><WallFromAbove room={room} side={side}/></OnWall>
  }
}

view WallFromAbove(room: Room, side: Side) {
  wall = room.wall(side)

  <Area class="masonry" across={Extent(0, wall.length)} down={thickness}/>
  for end in Hand.all {
    across = if end == :left { thickness } else { thickness.short_of(wall.length) }
    if room.ends_at_wall(side, end) {
      <Area class="masonry" across={across} down={end_wall}/>
    } else if room.corner_at(side, end) is not none {
      <Area class="masonry" across={across} down={thickness}/>
    }
  }
  for i, opening in wall.openings key i {
    <Area
      class="opening-{opening.kind.name}"
      across={Extent(opening.at, opening.end())}
      down={thickness}
    />
    if opening.kind == :window {
      <path class="line" d="M {opening.at} {thickness.middle()} h {opening.width}"/>
    }
  }
  if wall.plumbing is some(drain) {
    <circle class="drain" cx={drain} cy={thickness.middle()} r="12"/>
  }
}
