import ../rules/collisions
import ../rules/helpers { along_wall, appliance_run, crowded }
import ../rules/inches { inch }
import ../rules/pieces { Piece }
import ../rules/proposals
import ../rules/room { Opening, Room, Wall }
import ../rules/samples { furnished, unit }

fn offers(kitchen: Kitchen, collision: Size = 0) -> List<Text> {
  proposals.find(kitchen, collisions.find(kitchen)[collision]).map(proposal => {
    (title, sentence) = remedy(Survey(kitchen), proposal)
    "{title}: {sentence}"
  })
}

test "each remedy has its words" {
  expect offers(furnished(Room { shape: :one_wall }, back: [unit(:door_base, 18, 0)])) == [
    `Wider filler: Slide door base #1 over, for a filler of 1¾".`,
    `Narrower cabinet: Change door base #1 from 18" to 15", which leaves a filler of 3".`,
    "Other hinge: Hinge door base #1 on its other side.",
  ]
}

test "a space that no strip will close isn't called a filler" {
  room = Room { shape: :one_wall, back: Wall { length: 800, openings: [samples.doorway(0, 1)] } }
  expect offers(furnished(room, back: [unit(:fridge, 36, 1)]))
    == [`Wider gap: Slide refrigerator #1 over, for a gap of 1¾".`]
}

// Reads the length that follows some words in a sentence.
fn length_after(sentence: Str, words: Str) -> Int? {
  inches.read((try sentence.cut_text(words).1).cut('"').0)
}

// Goes by the words alone, as their reader would, and by what would be ordered before and after.
fn hold_to_words(title: Str, sentence: Str, before: Survey, after: Survey) {
  named = before.pieces.find_where(
    it => sentence.cut('.').0.contains("{it.product.kind.label.lower_ascii()} #{it.number} ")
  ) else panic("a sentence names a piece")
  (was, now) = (before.pieces[named], after.pieces[named])
  var expected = before.pieces.map(it => it.product)
  match title {
    "Narrower cabinet" => {
      expect length_after(sentence, " from ") == Int(was.product.width)
      expected[named].width = length_after(sentence, " to ") else panic("it has a width")
      expect now.product.width < was.product.width
        and now.product.kind.widths().has(now.product.width)
    }
    "Other hinge" => {
      expected[named].hinge = was.product.hinge.opposite()
      expect after.pieces.map(it => it.body) == before.pieces.map(it => it.body)
    }
    else =>
      expect now.body != was.body and (title == "Wider filler") == sentence.contains("a filler")
  }

  expect after.pieces.map(it => it.product) == expected
  strips = after.fillers.filter(
    it => it.side == now.side and it.tier == now.tier() and not before.fillers.has(it)
  )
  if sentence.contains("a filler") {
    expect strips.any(strip => strip.x.size() == length_after(sentence, "a filler of "))
  }
}

test "in any kitchen, a fix does what its words say" (seed: u32, pick: u8) {
  before = Survey(crowded(seed))
  jams = before.first_contacts()
  if jams.is_empty() { return }
  for proposal in proposals.find(before.kitchen, jams[Int(pick) % jams.size].collision) {
    (title, sentence) = remedy(before, proposal)
    after = Survey(proposal.fix.after)
    hold_to_words(title, sentence, before, after)
    expect after.first_contacts().size == jams.size - 1 - proposal.fix.others_cleared()
  }
}

test "a wider filler isn't offered if it pushes a hood off its range" {
  expect offers(furnished(Room { shape: :one_wall }, back: [
    unit(:door_base, 18, 0, hinge: :right), unit(:range, 30, 18),
    unit(:wall, 18, 0), unit(:hood, 30, 18),
  ]))
    == [
      `Narrower cabinet: Change wall cabinet #3 from 18" to 15", which leaves a filler of 3".`,
      "Other hinge: Hinge wall cabinet #3 on its other side.",
    ]
  expect offers(samples.family_u(), collision: 3)
    == [`Narrower cabinet: Change wall cabinet #19 from 27" to 24", which leaves a filler of 3".`]
}

fn distance_off_center(survey: Survey, hood: Piece) -> Int {
  survey.pieces
      .filter(it => it.product.kind == :range and it.side == hood.side)
      .map(it => (it.body.x.middle() - hood.body.x.middle()).abs())
      .min()
    else panic("each hood in a run has a range")
}

test "a fix takes a hood further off center only within an inch, and then says so" (seed: u32) {
  before = Survey(appliance_run(seed))
  for jam in before.first_contacts() {
    for proposal in proposals.find(before.kitchen, jam.collision) {
      after = Survey(proposal.fix.after)
      var ending = ""
      for index, piece in before.pieces {
        if piece.product.kind != :hood { continue }
        distance = distance_off_center(after, after.pieces[index])
        if distance <= distance_off_center(before, piece) { continue }
        expect distance <= inch
        ending.add(" Range hood #{piece.number} ends up off center by {inches.show(distance)}.")
      }

      (_, words) = remedy(before, proposal)
      expect words.strip_suffix(ending) is some(rest) and not rest.contains("off center")
    }
  }
}

test "a wider filler names the range and the hood that it moves" {
  expect offers(furnished(Room { shape: :one_wall }, back: [
    unit(:door_base, 18, 0), unit(:range, 30, 18),
    unit(:wall, 18, 0, hinge: :right), unit(:hood, 30, 18),
  ]))
    == [
      `Wider filler: Slide door base #1 over, for a filler of 1¾". It also moves range #2 and range hood #4.`,
      `Narrower cabinet: Change door base #1 from 18" to 15", which leaves a filler of 3".`,
      "Other hinge: Hinge door base #1 on its other side.",
    ]
}

test "a fix names each other appliance that it moves, in order, and nothing else" (
  seed: u32,
  pick: u8,
) {
  before = Survey(each(crowded(seed), appliance_run(seed)))
  jams = before.first_contacts()
  if jams.is_empty() { return }
  for proposal in proposals.find(before.kitchen, jams[Int(pick) % jams.size].collision) {
    after = pieces.of(proposal.fix.after)
    sentences = remedy(before, proposal).1.split('.').list()
    var moved = List<Text>()
    for index, piece in before.pieces {
      called = "{piece.product.kind.label.lower_ascii()} #{piece.number}"
      if piece.product.kind is :dishwasher | :range | :fridge | :hood
          and after[index].body != piece.body
          and not sentences[0].contains("{called} ") {
        moved.push(called)
      }
    }

    match sentences[1].strip_prefix(" It also moves ") {
      some(names) =>
        expect not moved.is_empty() and names.replace(" and ", ", ") == moved.join(", ")
      none => expect moved == []
    }
  }
}

test "a countertop that covers two windows is told of once" {
  openings = [50, 70].map(at => Opening { ..samples.window(at, 12), sill: 35 * inch })
  kitchen = furnished(
    Room { shape: :one_wall, back: Wall { length: 144 * inch, openings } },
    back: [unit(:sink_base, 36, 48)],
  )
  expect cautions(Survey(kitchen)) == ["The back wall's countertop covers part of a window."]
}

test "a narrower cabinet names the appliances that close up behind it" {
  kitchen = furnished(Room { shape: :one_wall }, back: [
    unit(:fridge, 36, 0), unit(:dishwasher, 24, 36), unit(:drawer_base, 21, 60),
  ])
  expect offers(kitchen) == [
    `Wider filler: Slide refrigerator #1 over, for a filler of 2¾". It also moves dishwasher #2.`,
    `Narrower cabinet: Change drawer base #3 from 21" to 18", which leaves a filler of 3". It also moves refrigerator #1 and dishwasher #2.`,
  ]
}

test "a wider filler isn't offered if it leaves no room for a panel" {
  units = [unit(:door_base, 18, 0), unit(:drawer_base, 18, 18), unit(:dishwasher, 24, 36)]
  others: List<Text> = [
    `Narrower cabinet: Change door base #1 from 18" to 15", which leaves a filler of 3".`,
    "Other hinge: Hinge door base #1 on its other side.",
  ]
  wider = `Wider filler: Slide door base #1 over, for a filler of 1¾". It also moves dishwasher #3.`
  expect offers(along_wall("62½", units, open_ends: [:right])) == [Text(wider)] + others
  expect offers(along_wall("62", units, open_ends: [:right])) == others
}
