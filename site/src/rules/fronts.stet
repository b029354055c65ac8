// The doors, drawers and handles of each product, in its wall's frame.
import ./catalog { Hand, Product }
import ./inches { inch }
import ./kitchen { Handle }
import ./space { Block, Extent }

pub const toe_kick = 4 * inch + 4
pub const door_thickness = 6

// No handle stands out further than this.
pub const longest_reach = 20
type Reach = Int where 0 < it <= longest_reach

// This is the clearance round each edge of a front.
const clearance = 1
const handle_thickness = 4
const handle_inset = 10
const top_drawer = 6 * inch
const drawer_travel = 21 * inch

// A door that `drops` is hinged along its bottom edge, as an oven's is.
pub type Motion = swings(hinge: Hand) | slides(travel: Int) | drops | fixed

pub type Material = painted | glass | steel | oven_glass

pub data Front { motion: Motion, material: Material, panel: Block, handle: Block? }

// Returns the recessed middle of a panel, or its pane of glass. A shallow drawer has a flat front.
pub fn Front.inset(self) -> Block? {
  if @material == :steel or @panel.z.size() <= top_drawer { return none }
  border = if @material == :oven_glass { 5 * inch } else { 2 * inch + 2 }
  Block { x: @panel.x.inset(border), y: @panel.y, z: @panel.z.inset(border) }
}

// The plane that a product's fronts hang on, and what they're made of.
type Face {
  is_appliance: Bool,
  depth: Int,
  thickness: Int,
  material: Material,
  handle_reach: Reach,
  handle_length: Int,
}

// A front that opens is within its cabinet's width, and its handle is no bigger than the longest.
pub spec fn Front.hangs_within(self, x: Extent) -> Bool {
  @motion == :fixed
    or (x.from <= @panel.x.from < @panel.x.to <= x.to
      and if @handle is some(handle) {
        x.from <= handle.x.from
          and handle.x.to <= x.to
          and handle.y.to <= @panel.y.to + longest_reach
      })
}

pub fn of(product: Product, body: Block, handle: Handle) -> List<Front> {
  claim if product.kind.widths().has(product.width)
      and body.x.to - body.x.from == product.width
      and body.y.to == catalog.depth_of(product.kind) {
    every front in result { front.hangs_within(body.x) }
  }

  claim if product.kind is :base_susan | :wall_susan {
    every front in result { front.motion == :fixed }
  }

  // A cabinet's handles are of the size that's ordered, whichever way up they are.
  claim if product.kind.group != :appliance {
    every front in result {
      if front.handle is some(it) {
        max(it.x.size(), it.z.size()) == handle.length and it.y.size() == handle.reach
      }
    }
  }

  face = face_of(product, body, handle)
  (x, top) = (body.x, body.z.to)
  under_counter = Extent(top - top_drawer, top)
  below = Extent(toe_kick, under_counter.from)
  match product.kind {
    :door_base => [face.drawer(x, under_counter)] + face.doors(product, x, below)
    :sink_base => [face.plain(x, under_counter)] + face.doors(product, x, below)
    :drawer_base => [
      face.drawer(x, under_counter),
      face.drawer(x, Extent(below.middle(), below.to)),
      face.drawer(x, Extent(below.from, below.middle())),
    ]
    :trash_base => [face.drawer(x, Extent(toe_kick, top))]
    :dishwasher => [face.flap(x, Extent(toe_kick, top))]
    :range => [
      face.plain(x, Extent(30 * inch, top)),
      Front { ..face.flap(x, Extent(7 * inch, 30 * inch)), material: :oven_glass },
      Front { ..face.plain(x, Extent(inch, 7 * inch)), motion: :slides(18 * inch) },
    ]
    :fridge =>
      face.doors(product, x, Extent(26 * inch, top)) + [face.drawer(x, Extent(2 * inch, 26 * inch))]
    :pantry => face.doors(product, x, Extent(54 * inch, top))
      + face.doors(product, x, Extent(toe_kick, 54 * inch))
    :wall | :glass_wall | :over_fridge => face.doors(product, x, body.z)
    :hood => []
    :base_blind | :wall_blind | :base_susan | :wall_susan => [face.corner_door(product, body)]
  }
}

fn face_of(product: Product, body: Block, handle: Handle) -> Face {
  if product.kind.group == :appliance {
    (thickness, handle_reach) = appliance_door(product.kind)
    return Face {
      is_appliance: true,
      depth: body.y.to,
      thickness,
      material: :steel,
      handle_reach,
      handle_length: 26 * inch,
    }
  }

  Face {
    is_appliance: false,
    depth: body.y.to,
    thickness: door_thickness,
    material: if product.kind == :glass_wall { :glass } else { :painted },
    handle_reach: handle.reach,
    handle_length: handle.length,
  }
}

// Returns the thickness of a typical appliance's door, and how far its handle stands out.
table appliance_door(kind: catalog.Kind) -> (Int, Int) {
  :fridge => (16, 20)
  :range  => (12, 18)
  else    => (door_thickness, 16)
}

fn Face.plain(self, x: Extent, z: Extent) -> Front {
  panel = Block {
    x: x.inset(clearance),
    y: Extent(@depth, @depth + @thickness),
    z: z.inset(clearance),
  }

  Front { motion: :fixed, material: @material, panel, handle: none }
}

fn Face.handle(self, x: Extent, z: Extent) -> Block {
  surface = @depth + @thickness
  Block { x, y: Extent(surface, surface + @handle_reach), z }
}

// A narrow appliance comes with a shorter handle, but a cabinet's is the one that's ordered.
fn Face.handle_length_within(self, room: Extent) -> Int {
  if not @is_appliance { return @handle_length }
  min(@handle_length, room.size() - 2 * handle_inset)
}

fn Face.drawer(self, x: Extent, z: Extent) -> Front {
  across = Extent.around(x.middle(), @handle_length_within(x))
  handle = @handle(across, Extent.around(z.to - top_drawer / 2, handle_thickness))
  Front { ..@plain(x, z), motion: :slides(drawer_travel), handle }
}

fn Face.flap(self, x: Extent, z: Extent) -> Front { Front { ..@drawer(x, z), motion: :drops } }

// A door's handle is at its top or its bottom, whichever is nearer to hand height.
fn Face.door(self, hinge: Hand, x: Extent, z: Extent) -> Front {
  grip = Extent(handle_inset, handle_inset + handle_thickness)
  across = if hinge == :left { grip.short_of(x.to) } else { grip.past(-x.from) }
  length = Extent(handle_inset, handle_inset + @handle_length_within(z))
  upright = if z.middle() < 40 * inch { length.short_of(z.to) } else { length.past(-z.from) }
  Front { ..@plain(x, z), motion: :swings(hinge), handle: @handle(across, upright) }
}

fn Face.doors(self, product: Product, x: Extent, z: Extent) -> List<Front> {
  if product.has_one_door() { return [@door(product.hinge, x, z)] }
  [@door(:left, Extent(x.from, x.middle()), z), @door(:right, Extent(x.middle(), x.to), z)]
}

// A corner product's `hinge` says which end of the body is toward the corner. A blind cabinet's
// door stops 3 inches short of the other wall's cabinets. A lazy Susan's doors turn inward with its
// shelves, so they never come out into the room.
fn Face.corner_door(self, product: Product, body: Block) -> Front {
  is_blind = product.kind is :base_blind | :wall_blind
  width = product.width - @depth - (if is_blind { 3 * inch } else { @thickness })
  hidden = body.x.size() - width
  x = if product.hinge == :left {
    Extent(body.x.from + hidden, body.x.to)
  } else {
    Extent(body.x.from, body.x.to - hidden)
  }

  z = Extent(max(body.z.from, toe_kick), body.z.to)
  if is_blind {
    @door(product.hinge.opposite(), x, z)
  } else {
    Front { ..@door(product.hinge, x, z), motion: :fixed }
  }
}
