import ./kitchen { Slot }
import ./room { Room }
import ./samples { furnished, unit }

test "a drawer gets as far as the handle in its way" {
  survey = Survey(furnished(Room { shape: :left_l }, left: [unit(:door_base, 21, 60)], back: [
    unit(:drawer_base, 24, 26),
  ]))
  drawers: Spot = :in_row(Slot { side: :back, tier: :base, index: 0 })

  // The fronts are 24¾ inches from the back wall, and the door's handle begins at 28¼. The top
  // drawer passes over that, and meets the other drawer's handle at 34½. The bottom one passes
  // under both.
  expect [0, 1, 2].map(front => survey.limit(drawers, front))
    == [some(9.75 / 21.0), some(3.5 / 21.0), none]
  expect survey.first_contacts().map(jam => jam.front) == [1]
}
