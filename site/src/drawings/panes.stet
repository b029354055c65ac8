// What's inside the casing of a window or a doorway, for the wall views and the 3D view.
import ../rules/inches { inch }
import ../rules/room { Opening }
import ../rules/space { Extent }

const casing_width = 2 * inch + 4

// This is the bar where a window's two sashes meet.
const rail_height = inch

// `x` is along the wall, and `z` is up it.
pub data Pane { x: Extent, z: Extent }

// A window has a lower pane and an upper one. A doorway has just one, which goes down to the floor.
pub fn of(opening: Opening) -> List<Pane> {
  (x, z) = (opening.x().inset(casing_width), opening.z().inset(casing_width))
  if opening.kind == :doorway { return [Pane { x, z: Extent(0, z.to) }] }
  rail = Extent.around(z.middle(), rail_height)
  [Pane { x, z: Extent(z.from, rail.from) }, Pane { x, z: Extent(rail.to, z.to) }]
}
