import ./inches { figure }
import ./samples

fn footprint(kitchen: Kitchen, piece: Piece) -> Text {
  body = piece.body.in_room(kitchen.room, piece.side)
  "x {figure(body.x.from)}-{figure(body.x.to)}, y {figure(body.y.from)}-{figure(body.y.to)}"
}

fn coded(code: Str) -> List<Piece> {
  of(samples.family_u()).filter(it => it.product.code() == code)
}

fn footprints_of(code: Str) -> List<Text> {
  coded(code).map(it => footprint(samples.family_u(), it))
}

test "each wall's units stand against it" {
  expect footprints_of("REF36") == ["x 0-29, y 57-93"]
  expect footprints_of("SB33") == ["x 51-84, y 0-24"]
  expect footprints_of("RG30") == ["x 127-152, y 47-77"]
}

test "a lazy Susan turns the corner, under one number" {
  expect footprints_of("LS36") == ["x 0-36, y 0-24", "x 0-24, y 24-36"]
  expect coded("LS36").map(it => it.number) == [3, 3]
  expect coded("LS36").map(it => figure(it.fronts[0].panel.x.size())) == ["11", "11"]
}

test "a narrow cabinet has one door, with its handle away from the hinge" {
  [drawer, door] = coded("B21R")[0].fronts else panic("it has two fronts")
  expect (drawer.motion, door.motion) == (:slides(168), :swings(:right))
  expect door.handle == Block { x: Extent(458, 462), y: Extent(198, 210), z: Extent(170, 218) }
}

test "a wide cabinet has a pair of doors" {
  expect coded("B24")[0].fronts.map(it => it.motion)
    == [:slides(168), :swings(:left), :swings(:right)]
}

test "a lazy Susan's doors are at the ends that are out of the corner" {
  // The first two are in the left corner, and the others in the right.
  expect coded("WLS24").map(
    it => "{it.side.name} {figure(it.fronts[0].panel.x.from)}-{figure(it.fronts[0].panel.x.to)}"
  ) == ["back 12⅞-23⅞", "left 89⅛-100⅛", "back 128⅛-139⅛", "right 12⅞-23⅞"]
}
