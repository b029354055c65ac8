// The space that a door or a drawer passes through as it opens. Doors open to a right angle.
import ./fronts { Front, longest_reach }
import ./space { Block, Extent }

// Whether opening the front, with its handle, would run into a block in the same wall's frame.
pub fn hits(front: Front, block: Block) -> Bool {
  // Nothing is hit that's further to the side than a handle reaches.
  claim every x: Extent {
    if result and front.hangs_within(x) {
      x.from - longest_reach < block.x.to and block.x.from < x.to + longest_reach
    }
  }

  match front.motion {
    :fixed => false
    :slides(travel) => parts_of(front)
      .any(part => Block { ..part, y: Extent(part.y.from, part.y.to + travel) }.overlaps(block))
    :swings(_) | :drops => {
      obstacle = from_hinge(front, block)
      panel_hits(from_hinge(front, front.panel), obstacle)
        or (front.handle is some(handle) and handle_hits(from_hinge(front, handle), obstacle))
    }
  }
}

// Returns where a front's panel is when it's wide open, or none if it doesn't open.
pub fn open_panel(front: Front) -> Block? {
  Block { x, y, z } = front.panel
  match front.motion {
    :fixed => none
    :slides(travel) => Block { x, y: y.past(-travel), z }
    :swings(:left) => Block {
      x: Extent(x.from, x.from + y.size()),
      y: Extent(y.to, y.to + x.size()),
      z,
    }
    :swings(:right) => Block {
      x: Extent(x.to - y.size(), x.to),
      y: Extent(y.to, y.to + x.size()),
      z,
    }
    :drops => Block { x, y: Extent(y.to, y.to + z.size()), z: Extent(z.from, z.from + y.size()) }
  }
}

fn parts_of(front: Front) -> List<Block> {
  if front.handle is some(handle) { [front.panel, handle] } else { [front.panel] }
}

// In the hinge's frame, the closed door lies along x and turns toward y, and z is the hinge's axis.
// Concealed hinges turn a door about the front edge of its side.
fn from_hinge(front: Front, block: Block) -> Block {
  y = block.y.past(front.panel.y.to)
  match front.motion {
    :swings(:right) => Block { x: block.x.short_of(front.panel.x.to), y, z: block.z }
    :drops => Block { x: block.z.past(front.panel.z.from), y, z: block.x }
    else => Block { x: block.x.past(front.panel.x.from), y, z: block.z }
  }
}

// A panel sweeps a quarter of a circle.
fn panel_hits(panel: Block, obstacle: Block) -> Bool {
  quadrant = Block { x: Extent(0, panel.x.to + 1), y: Extent(panel.y.from, panel.x.to), z: panel.z }
  is_within_reach(quadrant, square(panel.x.to) + square(panel.y.from), obstacle)
}

// A handle stays inside its door's quarter circle until the last few degrees, when it passes the
// hinge and leaves its own cabinet's width. That's the part that catches people out.
fn handle_hits(handle: Block, obstacle: Block) -> Bool {
  past_hinge = Block {
    x: Extent(-handle.y.to, 0),
    y: Extent(handle.x.from, handle.x.to + handle.y.to),
    z: handle.z,
  }

  is_within_reach(past_hinge, square(handle.x.to) + square(handle.y.to), obstacle)
}

// Whether any of the obstacle is both inside the zone, and nearer to the hinge than a radius.
fn is_within_reach(zone: Block, radius_squared: Int, obstacle: Block) -> Bool {
  zone.overlaps(obstacle)
    and square(nearest(zone.x, obstacle.x)) + square(nearest(zone.y, obstacle.y)) < radius_squared
}

// Returns the point nearest to zero of those that two extents share.
fn nearest(a: Extent, b: Extent) -> Int { min(max(0, max(a.from, b.from)), min(a.to, b.to)) }

fn square(n: Int) -> Int { n * n }

// Returns how far a front that hits a block opens first, from 0 for shut to 1 for wide open.
pub fn openness_before(front: Front, block: Block) -> F64 {
  if front.motion is :slides(travel) {
    in_line = parts_of(front).filter(part => part.x.overlaps(block.x) and part.z.overlaps(block.z))
    free = in_line.map(part => block.y.from - part.y.to).min() else travel
    return F64(free.clamp(0, travel)) / F64(travel)
  }

  obstacle = from_hinge(front, block)
  parts = parts_of(front).map(part => from_hinge(front, part))
  for degrees in 0..90 {
    if parts.any(part => touches_when_turned(part, F64(degrees + 1).to_radians(), obstacle)) {
      return F64(degrees) / 90.0
    }
  }

  // It only grazes the block, between one degree and the next.
  1.0
}

// Two rectangles overlap unless a side of one of them separates them, so each is tried in the
// other's frame.
fn touches_when_turned(part: Block, angle: F64, obstacle: Block) -> Bool {
  part.z.overlaps(obstacle.z)
    and bounds_overlap(part, angle, obstacle)
    and bounds_overlap(obstacle, -angle, part)
}

fn bounds_overlap(turned: Block, angle: F64, still: Block) -> Bool {
  (cos, sin) = (angle.cos(), angle.sin())
  shadow_overlaps(turned, cos, -sin, still.x) and shadow_overlaps(turned, sin, cos, still.y)
}

// Projects a block onto the direction (dx, dy).
fn shadow_overlaps(block: Block, dx: F64, dy: F64, extent: Extent) -> Bool {
  middle = (F64(block.x.from + block.x.to) * dx + F64(block.y.from + block.y.to) * dy) / 2.0
  half = (F64(block.x.size()) * dx.abs() + F64(block.y.size()) * dy.abs()) / 2.0
  middle - half < F64(extent.to) and F64(extent.from) < middle + half
}
