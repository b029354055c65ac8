import ./catalog { Hand, Kind }
import ./pieces
import ./room { Corners, Room }
import ./samples { furnished, unit }

fn described(kitchen: Kitchen) -> List<Text> {
  lines(kitchen).map(line => "{line.product.code()}: {line.numbers.map(it => "{it}").join(" ")}")
}

test "a corner cabinet is ordered once, and hinges only split a line where they matter" {
  kitchen = furnished(
    Room {
      shape: :u,
      left_corner: Corners { base: :susan },
      right_corner: Corners { base: :susan },
    },
    left: [unit(:door_base, 18, 0), unit(:door_base, 24, 20)],
    back: [unit(:door_base, 18, 40, hinge: :right)],
    right: [unit(:door_base, 24, 40, hinge: :right), unit(:door_base, 18, 70)],
  )
  expect described(kitchen) == ["B18L: 1 7", "B24: 2 6", "LS36: 3 5", "B18R: 4"]
}

test "an empty kitchen has nothing to order" { expect lines(furnished(Room { shape: :u })) == [] }

test "two stock products share a code just when they share a line" {
  stock = Kind.all.flat_map(
    kind => kind.sizes.flat_map(size => Hand.all.map(hinge => kind.product(size, hinge: hinge)))
  )
  for a in stock {
    expect stock.filter(b => b.code() == a.code()) == stock.filter(b => is_alike(a, b))
  }
}

test "a hinge is ordered just where it changes the doors" {
  kind = each(Kind.all.filter(it => it is not :base_susan | :wall_susan))
  for size in kind.sizes {
    (left, right) = (kind.product(size, hinge: :left), kind.product(size, hinge: :right))
    expect is_alike(left, right)
      == (pieces.alone(left, :bar).fronts == pieces.alone(right, :bar).fronts)
  }
}
