import ./helpers { along_wall, crowded, dishwasher_run }
import ./room { Room, Wall }
import ./samples { furnished, unit }

fn described(cut: Cut) -> Text {
  "{cut.length.figure()} from {cut.from.figure()} to {cut.to.figure()}"
}

fn tops_of(kitchen: Kitchen) -> Text {
  (lengths, total) = of_tops(kitchen, countertops.of(kitchen), :millimeters)
  "{lengths.map(it => described(it.cut)).join(", ")}: {total.figure()}"
}

fn boards_of(kitchen: Kitchen) -> List<Text> {
  toe_kicks.boards(kitchen).map(board => of_board(board, :millimeters).map(described).join(", "))
}

test "two lengths of 1676.4 millimeters still cover a top of 3353" {
  kitchen = along_wall("132", List.filled_by(4, i => unit(:door_base, 33, 33 * i)))
  expect tops_of(kitchen) == "1676 from 0 to 1676, 1677 from 1676 to 3353: 3353"
}

test "a top's places give way if the total would be a millimeter out" {
  // With its overhangs, each is 584.2 long, and the nearest places would make both 585.
  kitchen = along_wall("144", [unit(:door_base, 21, 12), unit(:door_base, 21, 52)])
  expect tops_of(kitchen) == "584 from 280 to 864, 585 from 1295 to 1880: 1169"
}

test "a top that reaches the end of its wall gives way last, and then at its other end" {
  one_free = along_wall("74", [unit(:door_base, 18, 0), unit(:door_base, 21, 52)])
  expect tops_of(one_free) == "482 from 0 to 482, 585 from 1295 to 1880: 1067"
  (wall, run) = (Wall { length: 74 * 8 }, [unit(:door_base, 21, 52)])
  galley = furnished(Room { shape: :galley, left: wall, right: wall }, left: run, right: run)
  expect tops_of(galley) == "584 from 1296 to 1880, 585 from 1295 to 1880: 1169"
}

test "a whole board isn't rounded up past its own length" {
  kitchen = along_wall("144", List.filled_by(3, i => unit(:door_base, 36, 21 + 36 * i)))
  expect boards_of(kitchen) == ["2438 from 533 to 2972", "305 from 2972 to 3277"]
}

test "a top can be rounded either way, wherever it starts" {
  kitchen = along_wall("144", [])
  for from in 0..40 {
    for to in from + 1..=from + 40 {
      nearest = Ruler.millimeters.read(to - from)
      for whole in [nearest, nearest.turned()] {
        top = Countertop { side: :back, x: Extent(from, to) }
        expect of_top(kitchen, top, whole).map(it => it.cut.length) == [whole]
      }
    }
  }
}

test "a board's cuts are the distances between their places, unless those wouldn't fit" (
  seed: u32,
) {
  for board in toe_kicks.boards(each(crowded(seed), dishwasher_run(seed))) {
    cuts = of_board(board, :millimeters)
    room = 2438.401 - 3.175 * F64(cuts.size - 1)
    distances = cuts.map(cut => cut.to.marks - cut.from.marks)
    if F64(distances.sum()) <= room {
      expect cuts.map(cut => cut.length.marks) == distances
    } else {
      expect F64(cuts.sum(cut => cut.length.marks)) == room.floor()
    }
  }
}

test "the tops' places are the nearest ones, unless the total would be out" (seed: u32) {
  kitchen = each(crowded(seed), dishwasher_run(seed))
  tops = countertops.of(kitchen)
  (lengths, total) = of_tops(kitchen, tops, :millimeters)
  expect lengths.sum(it => it.cut.to.marks - it.cut.from.marks) == total.marks
  usual = tops.sum(top => nearest(top.x.to) - nearest(top.x.from))
  expect ((80 * usual - 254 * total.length).abs() < 80) == lengths.all(
    it => (it.cut.from.marks, it.cut.to.marks)
      == (nearest(it.length.x.from), nearest(it.length.x.to))
  )
}

fn nearest(eighths: Int) -> Int { (254 * eighths + 40) / 80 }
