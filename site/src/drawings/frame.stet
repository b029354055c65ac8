// The part of the world that a drawing shows. Drawings are made in eighths of an inch.
import ../rules/end_walls
import ../rules/inches { foot, inch }
import ../rules/room { Room, Side, ceiling }
import ../rules/space { Block, Extent }
import ./figures

// Each number is how many times the text's size goes into the room's width, or the wall's length.
pub table Lettering | per_plan: Int | per_wall: Int {
  normal            | 44            | 50
  large             | 20            | 27
}

// `text_size` grows with the room, so that labels are about the same size on the screen.
pub data Frame { x: Int, y: Int, width: Int, height: Int, text_size: Int, lettering: Lettering }

// A label has to be `size` to fit. Normal lettering shrinks it, and large cuts it to its number.
pub fn Frame.shortens(self, size: Int) -> Bool { @lettering == :large and size < @text_size }

// Returns the size at which a bare number fits a width, clear of its neighbors.
pub fn Frame.size_to_fit(self, number: Str, width: Int) -> Int {
  min(@text_size, figures.size_to_fit(number.char_count(), width))
}

pub fn Frame.grown(self, left: Int = 0, top: Int = 0, right: Int = 0, bottom: Int = 0) -> Frame {
  Frame {
    ..self,
    x: @x - left,
    y: @y - top,
    width: @width + left + right,
    height: @height + top + bottom,
  }
}

// Returns how far the floor is drawn out from the back wall.
pub fn floor_depth(room: Room) -> Int {
  room.shape.sides
      .map(side => if side == :back { 6 * foot } else { Int(room.wall(side).length) })
      .max()
    else 0
}

// Returns how far the plan goes across and down. A measured end wall can reach past the others.
pub fn plan_extents(room: Room) -> (Extent, Extent) {
  var across = Extent(0, room.back.length), down = Extent(0, floor_depth(room))
  for end in end_walls.of(room) {
    length = end.block.y.to
    match end.side {
      :left => across.to = max(across.to, length)
      :back => down.to = max(down.to, length)
      :right => across.from = min(across.from, room.back.length - length)
    }
  }

  (across, down)
}

pub fn of_plan(room: Room, lettering: Lettering, larger_by: Int = 0) -> Frame {
  (across, down) = plan_extents(room)
  text_size =
    max(10 * foot, max(across.size(), down.size() * 5 / 4)) / lettering.per_plan + larger_by
  margin = 5 * inch + 5 * text_size
  Frame {
    x: across.from - margin,
    y: -margin,
    width: across.size() + 2 * margin,
    height: down.size() + margin * 3 / 2,
    text_size,
    lettering,
  }
}

// Returns where a wall's left end is on the plan, and by how many degrees the wall is turned.
pub fn placement(room: Room, side: Side) -> (Int, Int, Int) {
  match side {
    :left => (0, room.left.length, -90)
    :back => (0, 0, 0)
    :right => (room.back.length, 0, 90)
  }
}

// In a wall's view the floor is at zero, and heights are negative.
pub fn of_wall(room: Room, side: Side, lettering: Lettering) -> Frame {
  length = room.wall(side).length
  text_size = max(11 * foot, length) / lettering.per_wall
  margin = 5 * inch + text_size
  Frame {
    x: -margin,
    y: -ceiling - 5 * text_size,
    width: length + 2 * margin,
    height: ceiling + 9 * text_size,
    text_size,
    lettering,
  }
}

// Returns the point of the drawing that's at a pixel of its element, or none if that's outside the
// element. The drawing is as large as fits there, and is centered.
pub fn Frame.point_at(self, x: F64, y: F64, width: F64, height: F64) -> (Int, Int)? {
  if not (0.0 <= x <= width and 0.0 <= y <= height) { return none }
  per_pixel = max(F64(@width) / width, F64(@height) / height)
  across = try ((x - width / 2.0) * per_pixel).round().to_int()
  down = try ((y - height / 2.0) * per_pixel).round().to_int()
  (@x + @width / 2 + across, @y + @height / 2 + down)
}

// Returns the wall that's nearest to a point on the plan, and how far along it the point is.
pub fn nearest_wall(room: Room, x: Int, y: Int) -> (Side, Int) {
  point = Block { x: Extent(x, x), y: Extent(y, y), z: Extent(0, 0) }
  nearest = room.shape.sides.min_by(side => {
    seen = point.on_wall(room, side)
    seen.y.from.abs() + max(0, max(-seen.x.from, seen.x.from - room.wall(side).length))
  }) else panic("every shape has a wall")

  (nearest, point.on_wall(room, nearest).x.from)
}
