// The stock cabinets and appliances, in the usual North American sizes.
import json { Json }
import ./inches { inch }

// Each wall has a row that stands on the floor, and a row that hangs above it.
pub table Tier | label: Str  | depth: Int | bottom: Int | top: Int {
  base         | "Base row"  | 24 * inch  | 0           | base_height
  upper        | "Upper row" | 12 * inch  | 54 * inch   | 84 * inch
}

// Left and right are always as you face the wall.
pub type Hand = left | right

pub fn Hand.opposite(self) -> Hand {
  if self == :left { :right } else { :left }
}

pub fn Hand.sign(self) -> Int {
  if self == :left { -1 } else { 1 }
}

pub type Group = base | appliance | wall | tall | corner

pub const base_height = 34 * inch + 4
pub const counter_height = 36 * inch
pub const counter_depth = 25 * inch + 4

// A panel holds up the countertop beside a dishwasher.
pub const panel_thickness = 6

// The sizes here are in whole inches.
pub table Kind | label: Str                  | prefix: Str | group: Group | tier: Tier | usual: Int | sizes: [Int] {
  door_base    | "Door base"                 | "B"         | :base        | :base      | 18         | [9, 12, 15, 18, 21, 24, 27, 30, 33, 36]
  drawer_base  | "Drawer base"               | "DB"        | :base        | :base      | 24         | [12, 15, 18, 21, 24, 27, 30, 33, 36]
  sink_base    | "Sink base"                 | "SB"        | :base        | :base      | 33         | [24, 27, 30, 33, 36, 42]
  trash_base   | "Trash pull-out"            | "BWB"       | :base        | :base      | 15         | [15, 18, 21]
  dishwasher   | "Dishwasher"                | "DW"        | :appliance   | :base      | 24         | [18, 24]
  range        | "Range"                     | "RG"        | :appliance   | :base      | 30         | [24, 30, 36]
  fridge       | "Refrigerator"              | "REF"       | :appliance   | :base      | 36         | [24, 30, 33, 36]
  hood         | "Range hood"                | "HD"        | :appliance   | :upper     | 30         | [24, 30, 36]
  wall         | "Wall cabinet"              | "W"         | :wall        | :upper     | 18         | [9, 12, 15, 18, 21, 24, 27, 30, 33, 36]
  glass_wall   | "Glass door cabinet"        | "WG"        | :wall        | :upper     | 30         | [15, 18, 21, 24, 27, 30, 33, 36]
  over_fridge  | "Over-fridge cabinet"       | "WR"        | :wall        | :upper     | 36         | [24, 30, 33, 36]
  pantry       | "Pantry"                    | "U"         | :tall        | :base      | 18         | [15, 18, 24, 30]
  base_susan   | "Base lazy Susan"           | "LS"        | :corner      | :base      | 36         | [36]
  base_blind   | "Blind corner base"         | "BBC"       | :corner      | :base      | 45         | [45]
  wall_susan   | "Wall lazy Susan"           | "WLS"       | :corner      | :upper     | 24         | [24]
  wall_blind   | "Blind corner wall cabinet" | "WBC"       | :corner      | :upper     | 30         | [30]
}

// This is the depth of the box, without its doors or handles.
pub table depth_of(kind: Kind) -> Int {
  :range       => 25 * inch
  :fridge      => 29 * inch
  :hood        => 20 * inch
  :over_fridge => 24 * inch
  else         => kind.tier.depth
}

// Returns how far the bottom and the top are from the floor.
pub table heights_of(kind: Kind) -> (Int, Int) {
  :range       => (0, counter_height)
  :fridge      => (0, 70 * inch)
  :pantry      => (0, 84 * inch)
  :hood        => (66 * inch, 84 * inch)
  :over_fridge => (72 * inch, 84 * inch)
  else         => (kind.tier.bottom, kind.tier.top)
}

// Returns the appliance that this is made to hang over.
pub table kind_below(kind: Kind) -> Kind? {
  :hood        => :range
  :over_fridge => :fridge
  else         => none
}

pub fn Kind.has_countertop(self) -> Bool {
  @tier == :base and self is not :range | :fridge | :pantry
}

// These are the narrowest and the widest things in the catalog.
pub const narrowest = 9 * inch
pub type Width = Int where narrowest <= it <= 45 * inch

pub fn Kind.widths(self) -> List<Width> { @sizes.map(size => Width(size * inch)) }

// Something that can be ordered.
pub data Product { kind: Kind, width: Width, hinge: Hand = :left }

pub Hand is Json
pub Kind is Json
pub Product is Json

pub fn Kind.product(self, size: Int, hinge: Hand = :left) -> Product {
  Product { kind: self, width: size * inch, hinge }
}

pub fn Product.narrower(self, sizes_down: Int) -> Product? {
  widths = @kind.widths().filter(width => width < @width)
  Product { ..self, width: try widths.get(widths.size - sizes_down) }
}

// Wider cabinets have a pair of doors, and so no hinge to choose.
pub fn Product.has_one_door(self) -> Bool {
  match @kind {
    :door_base | :wall | :glass_wall | :pantry => @width < 24 * inch
    :fridge => @width < 36 * inch
    else => false
  }
}

// Whether it comes in a left and a right version.
pub fn Product.is_handed(self) -> Bool { @has_one_door() or @kind is :base_blind | :wall_blind }

// Returns the name that a dealer knows it by, such as B18L or W3030. It tells apart any two
// products that differ. A blind corner's letter is the side that's hidden in the corner.
pub fn Product.code(self) -> Text {
  (bottom, top) = heights_of(@kind)
  height = if @kind.group is :wall | :tall { inches.figure(top - bottom) } else { "" }
  hand = if not @is_handed() { "" } else if @hinge == :left { "L" } else { "R" }
  "{@kind.prefix}{inches.figure(@width)}{height}{hand}"
}
