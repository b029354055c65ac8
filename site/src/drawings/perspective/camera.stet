// Where the room is seen from, in 3D.
import ../../rules/inches { foot }
import ../../rules/room { Room, Shape }
import ../frame

pub data Vector { x: F64, y: F64, z: F64 }

pub fn Vector.new(x: F64, y: F64, z: F64) -> Vector { Vector { x, y, z } }

pub fn Vector.minus(self, other: Vector) -> Vector {
  Vector(@x - other.x, @y - other.y, @z - other.z)
}

pub fn Vector.times(self, scale: F64) -> Vector { Vector(@x * scale, @y * scale, @z * scale) }

pub fn Vector.dot(self, other: Vector) -> F64 { @x * other.x + @y * other.y + @z * other.z }

pub type Camera { pub readonly eye: Vector, right: Vector, forward: Vector }

const pitch_degrees = 15.0
const focal_length = 1000.0

// An L looks best from across its corner.
table usual_turn(shape: Shape) -> Int {
  :left_l       => 30
  :right_l      => -30
  :one_wall     => 12
  :u or :galley => 0
}

// `turn` walks round the room to the right, in degrees. The eye always stays outside it.
pub fn Camera.new(room: Room, turn: Int) -> Camera {
  (width, depth) = (F64(room.back.length), F64(frame.floor_depth(room)))
  (yaw, pitch) = (F64(usual_turn(room.shape) + turn).to_radians(), pitch_degrees.to_radians())
  forward = Vector(-yaw.sin() * pitch.cos(), -yaw.cos() * pitch.cos(), -pitch.sin())
  target = Vector(width / 2.0, depth / 2.0, 3.5 * F64(foot))
  Camera {
    eye: target.minus(forward.times(0.6 * width.hypot(depth) + 6.0 * F64(foot))),
    right: Vector(yaw.cos(), -yaw.sin(), 0.0),

    // The picture's plane is upright, as with an architect's lens, so that upright edges stay so.
    forward: Vector(-yaw.sin(), -yaw.cos(), 0.0),
  }
}

pub fn Camera.project(self, point: Vector) -> (F64, F64) {
  ray = point.minus(@eye)
  scale = focal_length / ray.dot(@forward)
  (ray.dot(@right) * scale, -ray.z * scale)
}
