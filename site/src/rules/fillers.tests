import ./inches { figure }
import ./room { Room, Wall }
import ./samples { furnished, unit }

test "a filler is as tall as its shorter neighbor, and comes from the narrowest stock that will do" {
  kitchen = furnished(Room { shape: :one_wall, back: Wall { length: 86 * inch + 1 } }, back: [
    unit(:pantry, 18, 2), unit(:fridge, 30, 20), unit(:door_base, 30, 53),
    unit(:over_fridge, 30, 20), unit(:wall, 24, 56),
  ])
  expect of(kitchen)
      .map(it => "{figure(it.x.size())} by {figure(it.z.size())} from {figure(it.stock_width())}")
    == [
      "2 by 79½ from 3", "3 by 30 from 3", "3⅛ by 30 from 6", "6 by 12 from 6", "6⅛ by 30 from 12",
    ]
}
