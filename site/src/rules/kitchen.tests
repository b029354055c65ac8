import ./inches { inch }
import ./samples

fn codes(kitchen: Kitchen) -> Text { kitchen.placed().map(it => it.product.code()).join(" ") }

test "cabinets are listed round the room, with each corner cabinet once" {
  expect codes(samples.apartment_l())
    == "DB21 RG30 B12L DW24 SB36 DB21 REF30R W1830L HD30 W2130L WBC30L W1830R W1830L WR3012"
}

test "a wall that goes out of use takes its cabinets along, and brings them back" {
  original = samples.apartment_l()
  one_wall = original.with_room(Room { ..original.room, shape: :one_wall })
  expect codes(one_wall) == "DW24 SB36 DB21 REF30R W1830R W1830L WR3012"
  expect one_wall.with_room(original.room) == original
}

test "a shorter wall loses what no longer fits" {
  original = samples.apartment_l()
  var measured = copy original.room
  measured.back.resize(120 * inch)
  expect original.with_room(measured).row(:back, :base).units.map(it => it.product.code())
    == ["DW24", "SB36", "DB21"]
}

test "a saved kitchen reads back, unless its rows don't suit its walls" {
  saved = json.encode(samples.family_u())
  expect json.try_decode<Kitchen>(saved) == samples.family_u()
  expect json.try_decode<Kitchen>(saved.replace(`"length":1216`, `"length":900`)) is none
  expect json.try_decode<Kitchen>(saved.replace(`"at":408`, `"at":400`)) is none
}
