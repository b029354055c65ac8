// One cabinet or appliance from the front.
import ../rules/catalog { counter_height }
import ../rules/fronts { Front, toe_kick }
import ../rules/inches { inch }
import ../rules/pieces { Piece }
import ../rules/space { Extent }
import ./shapes { Upright }

// Draws all but the doors and drawers.
pub view Carcass(piece: Piece) {
  (x, z, kind) = (piece.body.x, piece.body.z, piece.product.kind)

  if kind == :hood {
    <path
      class="appliance"
      d="M {x.from} {-z.from} v -14 L {x.middle() - 44} {-z.from - 70} V {-z.to} h 88 V {-z.from - 70} L {x.to} {-z.from - 14} v 14 Z m 0 -14 H {x.to}"
    />
    return
  }
  <Upright
    class={if kind.group == :appliance { "appliance" } else { "carcass" }}
    across={x}
    up={z}
  />
  if z.from == 0 {
    <Upright class="toe-kick" across={x} up={Extent(0, toe_kick)}/>
  }
  if kind == :range {
    <Upright class="cooktop" across={x} up={Extent.around(z.to, 6)}/>
  }
  if kind == :sink_base {
    <path
      class="tap"
      d="M {x.middle() - 20} {-counter_height - 4} h 40 m -20 0 v -70 a 24 24 0 0 1 48 0 v 12"
    />
  }
  for i, front in piece.fronts if front.motion != :fixed key i {
    <Upright
      class={if kind.group == :appliance { "liner" } else { "inside" }}
      across={front.panel.x.inset(3)}
      up={front.panel.z.inset(3)}
    />
    if front.motion is :swings(_) {
      <Upright
        class="shelf"
        across={front.panel.x.inset(3)}
        up={Extent.around(front.panel.z.middle(), 6)}
      />
    }
  }
}

pub view FrontFace(front: Front, openness: F64 = 0.0, is_jammed: Bool = false) {
  (x, z) = (front.panel.x, front.panel.z)
  (origin_x, origin_z, across, up) = foreshortening(front, openness)

  <g
    class="front"
    class.jammed={is_jammed}
    class.steel={front.material is :steel | :oven_glass}
    transform="translate({origin_x} {-origin_z}) scale({across} {up}) translate({-origin_x} {origin_z})"
  >
    <Upright class="panel" across={x} up={z}/>
    if front.inset() is some(inset) {
      <Upright class="inset-{front.material.name}" across={inset.x} up={inset.z}/>
    }
    if front.handle is some(handle) {
      <Upright class="handle" across={handle.x} up={handle.z} rx="2"/>
    }
    if front.material == :steel and front.motion == :fixed {
      for knob in 1..=5 {
        <circle class="cooktop" cx={x.from + x.size() * knob / 6} cy={-z.middle()} r="7"/>
      }
    }
  </g>
}

// Returns the point that stays still as a front opens, and how the front is scaled about it. A door
// narrows toward its hinge, and a drawer grows as it comes nearer.
fn foreshortening(front: Front, openness: F64) -> (Int, Int, F64, F64) {
  (x, z) = (front.panel.x, front.panel.z)
  edge_on = max((90.0 * openness).to_radians().cos(), 0.06)
  match front.motion {
    :swings(hinge) => (if hinge == :left { x.from } else { x.to }, 0, edge_on, 1.0)
    :drops => (0, z.from, 1.0, edge_on)
    :slides(_) => (x.middle(), z.to + 14 * inch, 1.0 + 0.1 * openness, 1.0 + 0.1 * openness)
    :fixed => (0, 0, 1.0, 1.0)
  }
}
