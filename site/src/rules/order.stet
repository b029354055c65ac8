// The order list.
import ./catalog { Product }
import ./kitchen { Kitchen }
import ./pieces { Piece }

// `numbers` are the cabinets' numbers on the drawings, so there's one of them for each to order.
pub data Line { product: Product, numbers: List<Int> }

// Puts the cabinets and appliances that are alike on one line, in the order that they first appear.
pub fn lines(kitchen: Kitchen) -> List<Line> {
  spec placed = kitchen.placed()

  // Each placed cabinet is ordered once, and nothing else is ordered.
  claim every number: Int {
    times_ordered(result, number) == if 1 <= number <= placed.size { 1 } else { 0 }
  }

  claim result.sum(line => line.numbers.size) == placed.size

  // Each is on a line for its own kind and width, and for its own hinge if that matters.
  claim every line in result {
    every number in line.numbers {
      placed.get(number - 1) is some(it) and is_same_item(it.product, line.product)
    }
  }

  // So there are as many of each item as were placed.
  claim every item: Product {
    quantity_of(result, item) == placed.count(it => is_same_item(it.product, item))
  }

  var found = List<Line>()
  for index, it in kitchen.placed() {
    invariant every number: Int {
      times_ordered(found, number) == if 1 <= number <= index { 1 } else { 0 }
    }

    match found.find_where(line => is_alike(it.product, line.product)) {
      some(at) => found[at].numbers.push(index + 1)
      none => found.push(Line { product: it.product, numbers: [index + 1] })
    }
  }

  found
}

spec fn times_ordered(order: [Line], number: Int) -> Int {
  order.sum(line => line.numbers.count(it => it == number))
}

pub spec fn quantity_of(order: [Line], item: Product) -> Int {
  order.sum(line => if is_same_item(line.product, item) { line.numbers.size } else { 0 })
}

// Two products are one item if they're equal, but for a hinge that they haven't got.
pub spec fn is_same_item(a: Product, b: Product) -> Bool {
  if a.is_handed() { a == b } else { Product { ..a, hinge: b.hinge } == b }
}

fn is_alike(a: Product, b: Product) -> Bool {
  a.kind == b.kind and a.width == b.width and (a.hinge == b.hinge or not a.is_handed())
}

// Returns how many handles each cabinet takes, by its number. Appliances bring their own.
pub fn handles(all: [Piece]) -> Map<Int, Int> {
  var found = Map<Int, Int>()
  for piece in all {
    if piece.product.kind.group == :appliance { continue }
    found.get_or_insert(piece.number, 0) += piece.fronts.count(front => front.handle is not none)
  }

  found
}
