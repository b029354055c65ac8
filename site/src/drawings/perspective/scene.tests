import ../../rules/samples { furnished, unit }

// Returns how far from the right wall anything of a dishwasher is painted, in inches.
fn reach(doors: Doors) -> F64? {
  survey = Survey(furnished(Room { shape: :right_l }, right: [unit(:dishwasher, 24, 40)]))
  steel = faces(survey, doors, Vector(0.0, 2000.0, 600.0)).filter(face => face.paint == :steel)
  steel.flat_map(face => face.corners).map(corner => 144.0 - corner.x.round() / 8.0).max()
}

test "a door opens into the room" {
  expect reach(Doors {}) == 24.75
  expect reach(Doors { wave: 1.0 }) == 24.75 + 29.75
}

// Returns how far along the back wall a paint goes, in inches, round a dishwasher from 40 to 64.
fn spread_of(paint: solids.Paint) -> (F64?, F64?) {
  survey = Survey(furnished(Room { shape: :one_wall }, back: [unit(:dishwasher, 24, 40)]))
  painted = faces(survey, Doors {}, Vector(0.0, 2000.0, 600.0)).filter(face => face.paint == paint)
  along = painted.flat_map(face => face.corners).map(corner => corner.x / 8.0)
  (along.min(), along.max())
}

test "a dishwasher's panels are painted, and so are its top's overhangs" {
  expect spread_of(:finish) == (39.25, 64.75) and spread_of(:stone) == (38.25, 65.75)
}
