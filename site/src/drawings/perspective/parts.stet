// The boxes that each thing in the 3D view is built from, in its wall's frame and from back to
// front.
import ../../rules/catalog { counter_height }
import ../../rules/fillers { Filler }
import ../../rules/fronts { Front, toe_kick }
import ../../rules/inches { inch }
import ../../rules/pieces { Piece }
import ../../rules/room { Wall, ceiling }
import ../../rules/space { Block, Extent }
import ../panes
import ./solids { Paint }

pub data Part { paint: Paint, block: Block }

pub fn part(paint: Paint, x: Extent, y: Extent, z: Extent) -> Part {
  Part { paint, block: Block { x, y, z } }
}

// This is for what's only a marking on a surface.
pub fn film(surface: Int) -> Extent { Extent(surface - 1, surface) }

pub fn of_wall(wall: Wall) -> List<Part> {
  var parts: List<Part> = [part(:wall, Extent(0, wall.length), film(0), Extent(0, ceiling))]
  for opening in wall.openings {
    parts.push(part(:casing, opening.x(), film(0), opening.z()))
    paint: Paint = if opening.kind == :window { :glass } else { :seam }
    for pane in panes.of(opening) { parts.push(part(paint, pane.x, film(0), pane.z)) }
  }

  parts
}

pub fn of_body(piece: Piece) -> List<Part> {
  Block { x, y, z } = piece.body
  if piece.product.kind == :hood {
    chimney = part(
      :steel,
      Extent.around(x.middle(), 11 * inch),
      Extent(0, 10 * inch),
      Extent(z.from + 24, z.to),
    )
    return [part(:steel, x, y, Extent(z.from, z.from + 24)), chimney]
  }

  (outside, inside): (Paint, Paint) = if piece.product.kind.group == :appliance {
    (:steel, :liner)
  } else {
    (:recess, :hollow)
  }

  bottom = if piece.product.kind is :range | :fridge { 0 } else { max(z.from, toe_kick) }
  var parts: List<Part> = if bottom > z.from { [kick(x, y)] } else { [] }
  parts.push(part(outside, x, y, Extent(bottom, z.to)))
  for front in piece.fronts {
    (across, up) = (front.panel.x.inset(4), front.panel.z.inset(4))
    parts.push(part(inside, across, film(y.to), up))
    if front.motion is :swings(_) {
      parts.push(part(:casing, across, film(y.to), Extent.around(up.middle(), 6)))
    }
  }

  parts
}

// A toe kick is set back from what it's under.
fn kick(x: Extent, y: Extent) -> Part {
  part(:dark, x, Extent(max(0, y.from - 3 * inch), y.to - 3 * inch), Extent(0, toe_kick))
}

// Returns a sink or a cooktop.
pub fn on_top_of(piece: Piece) -> List<Part> {
  (x, top) = (piece.body.x, counter_height)
  match piece.product.kind {
    :sink_base => [
      part(:steel, x.inset(3 * inch), Extent(5 * inch, 22 * inch), film(top + 1)),
      part(:metal, Extent.around(x.middle(), 8), Extent(16, 24), Extent(top, top + 88)),
      part(:metal, Extent.around(x.middle(), 8), Extent(24, 84), Extent(top + 80, top + 88)),
    ]
    :range => [part(:dark, x, piece.body.y, film(top + 1))]
      + [x.from + 7 * inch, x.to - 7 * inch].flat_map(
        across => [7 * inch, 18 * inch].map(
          out => part(
            :steel,
            Extent.around(across, 5 * inch),
            Extent.around(out, 5 * inch),
            film(top + 1),
          )
        )
      )
    else => []
  }
}

pub fn of_filler(filler: Filler) -> List<Part> {
  strip = Part { paint: :finish, block: filler.strip() }
  if filler.tier == :base { [kick(filler.x, strip.block.y), strip] } else { [strip] }
}

// These are where they'd be with the front shut. A drawer has as much of its box as will show.
pub fn of_front(front: Front, openness: F64, is_jammed: Bool) -> List<Part> {
  Block { x, y, z } = front.panel
  is_steel = front.material is :steel | :oven_glass
  var parts = List<Part>()
  if front.motion is :slides(travel) and openness > 0.05 {
    out = Extent(y.from - (F64(travel) * openness).to_int_clamped(0, travel), y.from)
    parts.push(part(if is_steel { :liner } else { :maple }, x.inset(6), out, z.inset(8)))
    parts.push(
      part(if is_steel { :steel } else { :hollow }, x.inset(11), out.inset(2), film(z.to - 8))
    )
  }

  parts.push(part(if is_jammed { :jam } else if is_steel { :steel } else { :finish }, x, y, z))
  if not is_jammed and front.inset() is some(inset) {
    parts.push(part(inset_paint(front.material), inset.x, film(y.to), inset.z))
  }

  if front.handle is some(handle) {
    parts.push(
      part(
        if is_steel { :dark } else { :metal },
        handle.x,
        Extent(handle.y.to - 4, handle.y.to),
        handle.z,
      )
    )
  }

  parts
}

table inset_paint(material: fronts.Material) -> Paint {
  :glass             => :glass
  :oven_glass        => :dark
  :painted or :steel => :recess
}
