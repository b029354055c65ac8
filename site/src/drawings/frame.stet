// The part of the world that a drawing shows. Drawings are made in eighths of an inch.
import ../rules/inches { foot, inch }
import ../rules/room { Room, Side, ceiling }

// `text_size` grows with the room, so that labels are about the same size on the screen.
pub data Frame { x: Int, y: Int, width: Int, height: Int, text_size: Int }

// Returns how far the floor is drawn out from the back wall.
pub fn floor_depth(room: Room) -> Int {
  room.shape.sides
      .map(side => if side == :back { 6 * foot } else { Int(room.wall(side).length) })
      .max()
    else 0
}

pub fn of_plan(room: Room) -> Frame {
  text_size = max(10 * foot, max(room.back.length, floor_depth(room) * 5 / 4)) / 54
  margin = 5 * inch + 5 * text_size
  Frame {
    x: -margin,
    y: -margin,
    width: room.back.length + 2 * margin,
    height: floor_depth(room) + margin * 3 / 2,
    text_size,
  }
}

// Returns where a wall's left end is on the plan, and by how many degrees the wall is turned.
pub fn placement(room: Room, side: Side) -> (Int, Int, Int) {
  match side {
    :left => (0, room.left.length, -90)
    :back => (0, 0, 0)
    :right => (room.back.length, 0, 90)
  }
}

// In a wall's view the floor is at zero, and heights are negative.
pub fn of_wall(room: Room, side: Side) -> Frame {
  length = room.wall(side).length
  text_size = max(11 * foot, length) / 56
  margin = 5 * inch + text_size
  Frame {
    x: -margin,
    y: -ceiling - 5 * text_size,
    width: length + 2 * margin,
    height: ceiling + 9 * text_size,
    text_size,
  }
}
