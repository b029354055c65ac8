// Reads lengths off in inches or in millimeters. The kitchen itself is always in eighths.
import json { Json }
import ./inches { foot }

// A tick is a fortieth of a millimeter. At 25.4 to the inch, an eighth is a whole number of those.
pub const ticks_per_eighth = 127

// `step` is how many ticks there are from one of its marks to the next.
pub table Ruler | label: Str    | step: Int {
  inches        | "Inches"      | ticks_per_eighth
  millimeters   | "Millimeters" | 40
}

pub Ruler is Json

// A true `length`, and the whole number of its ruler's `marks` that's written for it.
pub type Reading { pub readonly ruler: Ruler, pub readonly length: Int, pub readonly marks: Int }
  // No figure is a millimeter or more from its true length, and one in inches is exact.
  claim match @ruler {
    :inches => @marks == @length
    :millimeters => -80 < 80 * @marks - 254 * @length < 80
  }

// Reads the nearest mark.
pub fn Ruler.read(self, length: Int) -> Reading {
  claim result.ruler == self and result.length == length
  claim if self == :millimeters { -40 <= 80 * result.marks - 254 * length <= 40 }

  @read_ahead(length, @halfway())
}

pub fn Ruler.halfway(self) -> Int { @step / 2 }

// Rounds up if the next mark is at most `lead` ticks away, and otherwise down.
pub fn Ruler.read_ahead(self, length: Int, lead: Int) -> Reading {
  proved require 0 <= lead < @step

  Reading { ruler: self, length, marks: (length * ticks_per_eighth + lead).floor_div(@step) }
}

// Takes a number of marks that's been worked out from other readings.
pub fn Ruler.reading(self, length: Int, marks: Int) -> Reading {
  proved require (marks * @step - length * ticks_per_eighth).abs() < @step

  Reading { ruler: self, length, marks }
}

// Returns how many ticks too long it is, which is negative if it's too short.
pub fn Reading.error(self) -> Int { @marks * @ruler.step - @length * ticks_per_eighth }

// Rounds it the other way, unless it's exact.
pub fn Reading.turned(self) -> Reading { Reading { ..self, marks: @marks - @error().clamp(-1, 1) } }

// Writes it as a drawing has it, such as 30½ or 775.
pub fn Reading.figure(self) -> Text {
  if @ruler == :inches { inches.figure(@marks) } else { "{@marks}" }
}

// Writes it as a sentence has it, such as 30½" or 775 mm.
pub fn Reading.show(self) -> Text {
  if @ruler == :inches { inches.show(@marks) } else { "{@marks} mm" }
}

pub fn Ruler.figure(self, length: Int) -> Text { @read(length).figure() }

pub fn Ruler.show(self, length: Int) -> Text { @read(length).show() }

// `area` is in square eighths.
pub fn Ruler.show_area(self, area: Int) -> Text {
  if self == :inches { return "{(F64(area) / F64(foot * foot)).to_fixed(1)} sq ft" }
  meter = 1000 * @step
  "{(F64(area * ticks_per_eighth * ticks_per_eighth) / F64(meter * meter)).to_fixed(2)} m²"
}
