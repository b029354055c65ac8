import ./catalog { Hand, Kind, Product }
import ./kitchen { Handle }

fn fronts_of(product: Product, handle: Handle = :bar) -> List<Front> {
  (bottom, top) = catalog.heights_of(product.kind)
  body = Block {
    x: Extent(0, product.width),
    y: Extent(0, catalog.depth_of(product.kind)),
    z: Extent(bottom, top),
  }

  fronts.of(product, body, handle)
}

fn post(x: Extent, y: Extent) -> Block { Block { x, y, z: Extent(0, 800) } }

test "a door that's hinged beside a wall needs room for its handle" {
  door = fronts_of(Kind.door_base.product(18))[1]

  // The handle stands out 12 eighths, and the hinge is 1 in from the cabinet's side.
  expect hits(door, post(Extent(-50, -10), Extent(0, 900)))
  expect not hits(door, post(Extent(-50, -11), Extent(0, 900)))
  expect not hits(door, post(Extent(144, 200), Extent(0, 900)))
  expect openness_before(door, post(Extent(-50, 0), Extent(0, 900))) == 85.0 / 90.0
}

test "a drawer stops at whatever is in front of it" {
  drawer = fronts_of(Kind.drawer_base.product(18))[0]
  expect openness_before(drawer, post(Extent(0, 10), Extent(240, 250))) == 0.25
  expect hits(drawer, post(Extent(70, 80), Extent(377, 400)))
  expect not hits(drawer, post(Extent(70, 80), Extent(378, 400)))
  expect not hits(drawer, Block { ..post(Extent(0, 144), Extent(200, 400)), z: Extent(0, 229) })
}

// This model opens the front a little at a time, and asks each time whether a point is in it.
fn model_touches(front: Front, x: F64, y: F64, z: F64, slack: F64) -> Bool {
  out = y - F64(front.panel.y.to)
  for step in 0..=360 {
    part = F64(step) / 360.0
    (cos, sin) = ((part * 90.0).to_radians().cos(), (part * 90.0).to_radians().sin())
    (left, right, foot) = (F64(front.panel.x.from), F64(front.panel.x.to), F64(front.panel.z.from))

    // This is where the point would be if it were carried shut with the front.
    (shut_x, shut_out, shut_z) = match front.motion {
      :fixed => return false
      :slides(travel) => (x, out - part * F64(travel), z)
      :swings(:left) => (left + (x - left) * cos + out * sin, out * cos - (x - left) * sin, z)
      :swings(:right) => (right - (right - x) * cos - out * sin, out * cos - (right - x) * sin, z)
      :drops => (x, out * cos - (z - foot) * sin, foot + (z - foot) * cos + out * sin)
    }

    shut_y = shut_out + F64(front.panel.y.to)
    for block in [front.panel, front.handle else front.panel] {
      if holds(block.x, shut_x, slack)
          and holds(block.y, shut_y, slack)
          and holds(block.z, shut_z, slack) {
        return true
      }
    }
  }

  false
}

fn holds(extent: Extent, at: F64, slack: F64) -> Bool {
  F64(extent.from) - slack < at < F64(extent.to) + slack
}

test "the sweep misses nothing that the model touches, and is never a quarter inch too wide" {
  kind: Kind = each(:door_base, :dishwasher, :range, :fridge, :wall)
  hinge: Hand = each(:left, :right)
  for front in fronts_of(kind.product(kind.sizes[0], hinge: hinge), handle: :chunky) {
    heights = [
      front.panel.z.from - 5,
      front.panel.z.middle(),
      (front.handle else front.panel).z.middle(),
    ]
    for z in heights {
      for x in -24..front.panel.x.to + 24 by 7 {
        for y in front.panel.y.from - 6..front.panel.y.to + 250 by 7 {
          speck = Block { x: Extent(x, x + 1), y: Extent(y, y + 1), z: Extent(z, z + 1) }
          slack = if hits(front, speck) { 2.0 } else { 0.0 }
          expect (x, y, z, hits(front, speck))
            == (x, y, z, model_touches(front, F64(x) + 0.5, F64(y) + 0.5, F64(z) + 0.5, slack))
        }
      }
    }
  }
}
