// Lays out the figures of a chain of dimensions, so that none covers another.
import ../rules/dimensions { Dimension }

// Line 0 is just above the chain, and any others are above that, apart from this one.
const below = -1

pub data Figure { text: Text, middle: Int, size: Int, line: Int = 0 }

// A drawing can't measure its text, so it allows each character three quarters of the font's size.
fn width_of(characters: Int, size: Int) -> Int { characters * size * 3 / 4 }

pub fn size_to_fit(characters: Int, width: Int) -> Int { width * 4 / (3 * characters) }

// A figure that's too wide for its span goes below the chain, unless the last one there is in the
// way. In inches, any that are still too close together shrink. Millimeters take more digits and
// would shrink too far, so they move to another line instead.
pub fn along(row: [Dimension], text_size: Int) -> List<Figure> {
  var found = List<Figure>()
  for dimension in row {
    (span, text) = (dimension.span, dimension.width.figure())
    var figure = Figure { text, middle: (span.from + span.to) / 2, size: text_size }
    if span.width() < width_of(text.char_count(), text_size)
        and figure.size_after(found, below) >= figure.size_after(found, 0) {
      figure.line = below
    }

    if dimension.width.ruler == :millimeters { figure.line = figure.clear_line(found) }
    figure.size = figure.size_after(found, figure.line)
    if found.find_last_where(it => it.line == figure.line) is some(last) {
      found[last].size = min(found[last].size, figure.size)
    }

    found.push(figure)
  }

  found
}

// Returns how large both it and the last figure on one line can be. Half of each is between their
// middles, so the two together have twice that distance.
fn Figure.size_after(self, earlier: [Figure], line: Int) -> Int {
  last = earlier.last_where(it => it.line == line) else return @size
  characters = @text.char_count() + last.text.char_count()
  min(@size, size_to_fit(characters, 2 * (@middle - last.middle)))
}

// Returns its own line if it has room there, or else the lowest where it has.
fn Figure.clear_line(self, earlier: [Figure]) -> Int {
  if @size_after(earlier, @line) == @size { return @line }
  var line = below
  while @size_after(earlier, line) < @size { line += 1 }
  line
}

// Returns how far it is above the chain.
pub fn Figure.rise(self, text_size: Int) -> Int {
  if @line == below {
    -text_size * 4 / 5
  } else {
    text_size * 4 / 5 + @line * line_height(text_size)
  }
}

fn line_height(text_size: Int) -> Int { text_size * 5 / 4 }

// Returns how far a chain is from its wall, which leaves room for the line of figures below it.
pub fn chain_offset(text_size: Int) -> Int { text_size * 3 / 2 }

// The wall's overall dimension is 1¾ sizes further out than the chain, which clears the first line
// of figures above that. Any more lines add their `headroom`.
pub fn overall_offset(text_size: Int) -> Int { text_size * 13 / 4 }

// Returns the room that a chain needs for its lines of figures above the first.
pub fn headroom(row: [Dimension], text_size: Int) -> Int {
  max(0, along(row, text_size).map(it => it.line).max() else 0) * line_height(text_size)
}
