// A slow model of what can't be fitted. It counts eighths of an inch across the floor, uses none of
// the real check's frames or boxes, and goes by the sentences that a person reads.
import random
import ../rules/catalog { Hand }
import ../rules/helpers { crowded }
import ../rules/inches { inch }
import ../rules/kitchen { Kitchen }
import ../rules/pieces { Piece }
import ../rules/room { Opening, Room, Side }
import ../rules/samples
import ../rules/survey { Survey }
import ../rules/warnings
import ./wording

// The eighths of the floor that something stands over, east of the left wall and south of the back.
data Patch { east: List<Int>, south: List<Int> }

fn eighths(from: Int, to: Int) -> List<Int> { List.filled_by(to - from, i => from + i) }

fn Patch.new(measured: Room, side: Side, along: [Int], out: [Int]) -> Patch {
  match side {
    :back => Patch { east: along, south: out }
    :left => Patch { east: out, south: along.map(at => measured.left.length - 1 - at) }
    :right => Patch { east: out.map(at => measured.back.length - 1 - at), south: along }
  }
}

fn Patch.area_shared_with(self, other: Patch) -> Int {
  (east, south) = (Set.of(@east), Set.of(@south))
  other.east.count(at => east.has(at)) * other.south.count(at => south.has(at))
}

fn under(measured: Room, piece: Piece) -> Patch {
  Patch(
    measured,
    piece.side,
    eighths(piece.body.x.from, piece.body.x.to),
    eighths(0, piece.body.y.to),
  )
}

// Adds up the sizes that go with each sentence, and leaves out those that come to nothing.
fn totals(sizes: [(Text, Int)]) -> Map<Text, Int> {
  var found = Map<Text, Int>()
  for (sentence, size) in sizes {
    if size > 0 { found.get_or_insert(sentence, 0) += size }
  }

  found
}

fn reported(survey: Survey, words: Str) -> Map<Text, Int> {
  all = warnings.measure(survey.kitchen)
    .map((warning, size) => (wording.caution(survey, warning), size))
  expect all.all(it => it.1 > 0)
  totals(all.filter(it => it.0.contains(words)))
}

fn of_countertops(survey: Survey) -> Map<Text, Int> {
  measured = survey.kitchen.room
  var found = List<(Text, Int)>()
  for top in survey.countertops {
    slab = Patch(measured, top.side, eighths(top.x.from, top.x.to), eighths(0, 25 * inch + 4))
    subject = "The {top.side.name} wall's countertop"
    for side in measured.shape.sides {
      for opening in measured.wall(side).openings {
        if opening.sill >= 36 * inch or opening.top <= 34 * inch + 4 { continue }
        length =
          slab.area_shared_with(Patch(measured, side, eighths(opening.at, opening.end()), [0]))
        found.push(("{subject} covers part of a {opening.kind.name}.", length))
      }
    }

    for piece in survey.pieces {
      if piece.product.kind is not :range | :fridge | :pantry { continue }
      area = slab.area_shared_with(under(measured, piece))
      found.push(("{subject} runs into {wording.lower_name(survey, piece.spot)}.", area))
    }
  }

  totals(found)
}

// Each wall gets a doorway, and a window whose sill or top is at about a countertop's height.
fn with_low_openings(seed: u32) -> Kitchen {
  kitchen = crowded(seed)
  var rng = random.new(seed), measured = copy kitchen.room
  for side in Side.all {
    edit wall = measured.wall(side)
    sill = 28 * inch + rng.below(9 * inch)
    for opening in [
      samples.doorway(0, 24),
      Opening { ..samples.window(0, 24), sill, top: sill + 6 * inch },
    ] {
      wall.openings.push(Opening { ..opening, at: rng.below(wall.length - opening.width + 1) })
    }
  }

  kitchen.with_room(measured)
}

test "the countertops' warnings and their sizes agree with the model" (seed: u32) {
  survey = Survey(each(crowded(seed), with_low_openings(seed)))
  expect reported(survey, "countertop") == of_countertops(survey)
}

test "those kitchens have countertops in every sort of trouble" {
  all = List
    .filled_by(400, seed => of_countertops(Survey(with_low_openings(u32(seed)))).keys().join(" "))
    .join(" ")
  for words in ["a doorway", "a window", "into range", "into refrigerator", "into pantry"] {
    expect all.contains(words)
  }
}

fn of_end_walls(survey: Survey) -> Map<Text, Int> {
  (measured, thick) = (survey.kitchen.room, 4 * inch + 4)
  var found = List<(Text, Int)>()
  for side in measured.shape.sides {
    wall = measured.wall(side)
    for (end, at, length) in [
      (Hand.left, -thick, wall.left_end),
      (Hand.right, Int(wall.length), wall.right_end),
    ] {
      if not measured.ends_at_wall(side, end) { continue }
      masonry = Patch(measured, side, eighths(at, at + thick), eighths(0, length else (34 * inch)))
      for piece in survey.pieces {
        area = masonry.area_shared_with(under(measured, piece))
        found.push(("{wording.name(survey, piece.spot)} runs into the wall.", area))
      }
    }
  }

  totals(found)
}

test "the end walls' warnings and their sizes agree with the model" (seed: u32) {
  survey = Survey(crowded(seed))
  expect reported(survey, "the wall.") == of_end_walls(survey)
}
