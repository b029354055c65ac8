import ./helpers { after_dishwasher, along_wall, unit_at }
import ./inches { figure }
import ./samples { doorway, unit, window }
import ./row

fn described(kitchen: Kitchen, side: Side, tier: Tier) -> Text {
  along(kitchen, side, tier)
    .map(span => match span.content {
      :unit(_, product) => product.code()
      :corner(_) => "corner {figure(span.width())}"
      :filler(_) => "filler {figure(span.width())}"
      :panel(hand) => "{hand.name} panel {figure(span.width())}"
      :open => "open {figure(span.width())}"
      :blocked(:opening(kind)) => "{kind.label} {figure(span.width())}"
      :blocked(:tall(kind)) => "{kind.label} {figure(span.width())}"
    })
    .join(", ")
}

test "an empty wall is one open gap" {
  expect described(along_wall("100⅜", []), :back, :base) == "open 100⅜"
}

test "a gap is a filler until a cabinet would fit it" {
  kitchen = along_wall("64⅞", [unit(:door_base, 18, 2), unit(:door_base, 27, 29)])
  expect described(kitchen, :back, :base) == "filler 2, B18L, open 9, B27, filler 8⅞"
}

test "there's no filler at an open end, or beside a doorway" {
  kitchen =
    along_wall("60", [unit(:door_base, 18, 2)], open_ends: [:left], openings: [doorway(23, 36)])
  expect described(kitchen, :back, :base) == "open 2, B18L, open 3, Doorway 36, open 1"
}

test "the upper row makes way for a window, and the base row doesn't" {
  kitchen = samples.family_u()
  expect described(kitchen, :back, :base)
    == "corner 36, BWB15, SB33, DW24, DB18, filler 2, corner 24"
  expect described(kitchen, :back, :upper)
    == "corner 24, W2130L, open 3, Window 40, open 4, WG3630, corner 24"
  expect described(kitchen, :left, :upper) == "open 20, WR3612, filler 3, W3030, corner 24"
  expect described(kitchen, :right, :upper) == "corner 24, filler 2, W2130L, HD30, W2730"
}

test "a filler can't be fixed to a hood" {
  kitchen = along_wall("60", [unit(:wall, 21, 0), unit(:hood, 30, 23)])
  expect described(kitchen, :back, :upper) == "W2130L, open 2, HD30, open 7"
}

test "the strip between a pantry and a wall is only counted in the base row" {
  kitchen = along_wall("60", [unit(:pantry, 18, 3)])
  expect described(kitchen, :back, :base) == "filler 3, U1884L, open 39"
  expect described(kitchen, :back, :upper) == "open 3, Pantry 18, open 39"
}

test "windows that overlap, or run off the wall, aren't counted twice" {
  kitchen = along_wall("60", [], openings: [window(30, 50), window(10, 30)])
  expect described(kitchen, :back, :upper) == "open 10, Window 20, Window 10, Window 20"
}

test "a panel takes its width from the gap or the filler, and the rest stays as it was" {
  (others, expected) = each<(List<row.Unit>, Text)>(
    ([], "right panel ¾, open 80¼"),
    ([unit(:door_base, 24, 72)], "right panel ¾, open 8¼, B24, open 48"),
    ([unit_at(:door_base, 24, "71⅞")], "filler 8⅞, B24, open 48⅛"),
    ([unit(:range, 30, 66)], "right panel ¾, filler 2¼, RG30, open 48"),
    ([unit_at(:range, 30, "63¾")], "right panel ¾, RG30, open 50¼"),
    ([unit_at(:range, 30, "63⅝")], "filler ⅝, RG30, open 50⅜"),
  )
  expect described(after_dishwasher(others), :back, :base) == "filler 3, SB36, DW24, {expected}"
}

test "two dishwashers need panels between them only across an open gap" {
  kitchen = along_wall("86", [0, 26, 59].map(at => unit(:dishwasher, 24, at)))
  expect described(kitchen, :back, :base)
    == "DW24, filler 2, DW24, right panel ¾, open 7½, left panel ¾, DW24, filler 3"
}
