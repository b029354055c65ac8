// Lays out the figures of a chain of dimensions, so that none covers another.
import ../rules/dimensions { Dimension }

pub data Figure { text: Text, middle: Int, size: Int, is_below: Bool = false }

// A figure that's too wide for its span goes below the line, unless the last one there is in the
// way. Any that are still too close together shrink.
pub fn along(row: [Dimension], text_size: Int) -> List<Figure> {
  var found = List<Figure>()
  for dimension in row {
    (span, text) = (dimension.span, dimension.width.figure())
    var figure = Figure { text, middle: (span.from + span.to) / 2, size: text_size }
    figure.is_below = span.width() < text.char_count() * text_size * 3 / 4
      and figure.size_after(found, is_below: true) >= figure.size_after(found, is_below: false)
    figure.size = figure.size_after(found, is_below: figure.is_below)
    if found.find_last_where(it => it.is_below == figure.is_below) is some(last) {
      found[last].size = min(found[last].size, figure.size)
    }

    found.push(figure)
  }

  found
}

// Returns how large both it and the last figure on one side of the line can be.
fn Figure.size_after(self, earlier: [Figure], is_below: Bool) -> Int {
  last = earlier.last_where(it => it.is_below == is_below) else return @size
  min(@size, (@middle - last.middle) * 8 / (3 * (@text.char_count() + last.text.char_count())))
}
