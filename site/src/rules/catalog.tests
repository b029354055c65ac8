expect Kind.door_base.product(18, hinge: :right).code() == "B18R"
expect Kind.door_base.product(24, hinge: :right).code() == "B24"
expect Kind.wall.product(15).code() == "W1530L"
expect Kind.over_fridge.product(36).code() == "WR3612"
expect Kind.pantry.product(24).code() == "U2484"
expect Kind.base_blind.product(45, hinge: :right).code() == "BBC45R"

test "each kind lists its sizes in order, with its usual one among them" (kind: Kind) {
  expect kind.sizes.has(kind.usual)
  expect kind.widths() == kind.widths().sorted()
}

test "no two sizes or kinds share a code" {
  codes = Kind.all.flat_map(kind => kind.sizes.map(size => kind.product(size).code()))
  expect Set.of(codes).size == codes.size
}
