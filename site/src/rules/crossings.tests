import ./inches { inch }
import ./room { Wall }
import ./samples { furnished, unit }

test "two facing dishwashers need an aisle that's as wide as both doors" {
  // Each door reaches 54½ inches from its wall.
  (width, count) = each((108, 1), (110, 0))
  room = Room { shape: :galley, back: Wall { length: width * inch } }
  kitchen = furnished(room, left: [unit(:dishwasher, 24, 20)], right: [unit(:dishwasher, 24, 64)])
  expect find(Survey(kitchen)).size == count
}
