import ../rules/catalog { Hand, Kind, Tier }
import ../rules/countertops
import ../rules/helpers { after_dishwasher, along_wall, crowded, dishwasher_run, sinks_at_ends }
import ../rules/inches { inch }
import ../rules/kitchen { Handle, Kitchen }
import ../rules/room { Corner, Corners, Room, Wall }
import ../rules/samples { furnished, unit }
import ../rules/tally
import ./wording

fn tables_of(design: Kitchen) -> Schedules { of(Survey(design), :inches) }

// Reads the first length of a size such as 21 × 34½ × 24".
fn width_of(entry: Entry) -> Int {
  inches.read(entry.size.cut(' ').0) else panic("a size begins with a length")
}

test "ordering from the tables brings each placed piece once" (seed: u32) {
  design = crowded(seed)
  placed = Tier.all.flat_map(
    tier => Hand.all.filter_map(hand => design.room.corner_product(hand, tier))
      + design.room.shape.sides.flat_map(side => design.row(side, tier).units.map(it => it.product))
  )
  tables = tables_of(design)
  for (table, is_appliance) in [(tables.cabinets, false), (tables.appliances, true)] {
    wanted =
      placed.filter(it => (it.kind is :dishwasher | :range | :fridge | :hood) == is_appliance)
    delivered =
      table.entries.flat_map(it => List.filled_by(it.quantity, _ => (it.code, width_of(it))))
    expect delivered.sorted() == wanted.map(it => (it.code(), Int(it.width))).sorted()
  }
}

test "each number on the drawings is in one row, which describes that piece" (seed: u32) {
  design = crowded(seed)
  entries = tables_of(design).cabinets.entries + tables_of(design).appliances.entries
  expect entries.all(entry => numbers_of(entry).size == entry.quantity)
  for piece in Survey(design).pieces {
    rows = entries.filter(entry => numbers_of(entry).has("#{piece.number}"))
    expect rows.map(row => row.code) == [piece.product.code()]
    expect rows[0].item.starts_with(piece.product.kind.label)
    expect rows[0].item.ends_with("hinged {piece.product.hinge.name}")
      == piece.product.has_one_door()
  }
}

fn numbers_of(entry: Entry) -> List<Text> {
  entry.place.split(',').list().map(it => Text(it.trim()))
}

test "each corner cabinet that's chosen is on the order, or else its row is warned of" (seed: u32) {
  survey = Survey(crowded(seed))
  measured = survey.kitchen.room
  hands: List<Hand> = match measured.shape {
    :left_l => [:left]
    :right_l => [:right]
    :u => [:left, :right]
    :one_wall | :galley => []
  }

  entries = of(survey, :inches).cabinets.entries
  for (tier, codes) in [(Tier.base, ["LS", "BBC"]), (Tier.upper, ["WLS", "WBC"])] {
    chosen = hands.count(hand => measured.chosen_corner(hand, tier) != :closed)
    ordered =
      entries.filter(it => codes.any(code => it.code.starts_with(code))).sum(it => it.quantity)
    warned =
      wording.cautions(survey).count(it => it.contains("corner cabinets in the {tier.name} row"))
    expect warned == if ordered == chosen { 0 } else { 1 }
  }
}

test "the strips that are ordered come to each row's total of fillers" (seed: u32) {
  design = crowded(seed)
  strips = tables_of(design).fillers.entries
  expect strips.all(it => inches.read(it.code[1..]) is some(stock) and stock >= width_of(it))
  for side in design.room.shape.sides {
    for tier in Tier.all {
      in_row = strips.filter(it => it.place.starts_with("{side.label}, {tier.name} row"))
      expect in_row.sum(it => it.quantity * width_of(it))
        == tally.of(design, side, tier).filter(it => it.use == :fillers).sum(it => it.length)
    }
  }
}

test "each length of countertop is ordered at its size" (seed: u32) {
  design = crowded(seed)
  expect tables_of(design).countertops.entries.map(width_of)
    == countertops.of(design).flat_map(top => seams.lengths(design, top)).map(it => it.x.size())
}

test "a top's line says so if it needs a seam and has none" {
  (length, last, expected) = each(("132", 42, ", needs a seam"), ("120", 30, ""))
  design = along_wall(length, [
    unit(:sink_base, 42, 3),
    unit(:sink_base, 42, 45),
    unit(:sink_base, last, 87),
  ])
  expect tables_of(design).countertops.entries.map(it => "{it.item}: {it.size}")
    == ["Countertop, 3 sink cutouts{expected}: {length} × 25½\""]
}

test "a top that's split has a corner sink's cutout in its first length" {
  design = furnished(
    Room { shape: :right_l, right: Wall { length: 159 * inch } },
    back: [unit(:door_base, 18, 99)],
    right: [
      unit(:sink_base, 33, 24), unit(:drawer_base, 36, 57), unit(:drawer_base, 36, 93),
      unit(:drawer_base, 30, 129),
    ],
  )
  expect tables_of(design).countertops.entries.map(it => "{it.item}: {it.place}") == [
    `Countertop: Back wall, 98" to 144"`,
    `Countertop, 1 sink cutout: Right wall, 25½" to 93"`,
    `Countertop: Right wall, 93" to 159"`,
  ]
}

// Goes by the lines' words alone, as the shop would.
test "each sink base has one cutout, in the length that's over its middle" (seed: u32) {
  design = each(crowded(seed), sinks_at_ends(seed))
  tops = tables_of(design).countertops.entries
  var cutouts = tops.map(_ => 0)
  for sink in Survey(design).pieces.filter(it => it.product.kind == :sink_base) {
    over = List.filled_by(tops.size, i => i).filter(i => {
      ends = taken_apart(tops[i].place, inches.read).0
      tops[i].place.starts_with(sink.side.label) and ends[0] <= sink.body.x.middle() <= ends[1]
    })

    expect over.size == 1
    cutouts[over[0]] += 1
  }

  expect tops.map(it => taken_apart(it.item, word => word.to_int()).0.sum()) == cutouts
}

test "each door and drawer of a cabinet has a handle, and an appliance's isn't ordered" {
  (design, expected) = each<(Kitchen, List<Int>)>(
    (after_dishwasher([]), [2]),
    (along_wall("144", [unit(:pantry, 24, 3), unit(:door_base, 24, 27), unit(:wall, 24, 30)]), [9]),
    (furnished(Room { shape: :left_l, left_corner: Corners { base: :susan } }), [2]),
    (furnished(Room { shape: :left_l, left_corner: Corners { base: :blind } }), [1]),
    (along_wall("144", [unit(:fridge, 36, 3)]), []),
  )
  expect tables_of(design).handles.entries.map(it => it.quantity) == expected
}

test "each handle in the catalog is of the size that's ordered, and is within its front" {
  corners = [Corner.susan, Corner.blind].map(it => Corners { base: it, upper: it })
  var designs = Kind.all
      .filter(kind => kind.group is not :appliance | :corner)
      .flat_map(kind => kind.sizes.map(size => along_wall("144", [unit(kind, size, 30)])))
    + corners.map(it => furnished(Room { shape: :u, left_corner: it, right_corner: it }))
  style = each(Handle.all)
  for edit design in designs { design.style.handle = style }
  for design in designs {
    ordered = taken_apart(tables_of(design).handles.entries[0].size, inches.read).0
    for front in Survey(design).pieces.flat_map(it => it.fronts) {
      handle = front.handle else continue
      expect [max(handle.x.size(), handle.z.size()), handle.y.size()] == ordered
      expect handle.x.without(front.panel.x) == [] and handle.z.without(front.panel.z) == []
    }
  }
}

// The page's tables use the place as a row's key.
test "no two rows of a table have the same place" (seed: u32, ruler: Ruler) {
  for schedule in of(Survey(crowded(seed)), ruler).in_order() {
    expect Set.of(schedule.entries.map(it => it.place)).size == schedule.entries.size
  }
}

// Returns each number in a size or a place, and the words and marks that are round them.
fn taken_apart(text: Str, read: fn(Str) -> Int?) -> (List<Int>, List<Text>) {
  var lengths = List<Int>(), others = List<Text>()
  spaced = text.replace("\"", " mm").replace(",", " ,").replace(";", " ;")
  for word in spaced.words() {
    match read(word) {
      some(length) => lengths.push(length)
      none => others.push(word)
    }
  }

  (lengths, others)
}

fn is_converted(in_inches: Str, in_millimeters: Str) -> Bool {
  (eighths, words) = taken_apart(in_inches, inches.read)
  (millimeters, same_words) = taken_apart(in_millimeters, word => word.to_int())
  words == same_words
    and not in_millimeters.has('"')
    and eighths.size == millimeters.size
    and every i in 0..eighths.size { (80 * millimeters[i] - 254 * eighths[i]).abs() < 80 }
}

test "millimeters change only the lengths in sizes and places, each by less than one" (seed: u32) {
  survey = Survey(each(crowded(seed), dishwasher_run(seed)))
  (before, after) = (of(survey, :inches).in_order(), of(survey, :millimeters).in_order())
  for table, schedule in before {
    expect after[table].entries.size == schedule.entries.size
    for i, was in schedule.entries {
      now = after[table].entries[i]
      expect (now.code, now.item, now.quantity) == (was.code, was.item, was.quantity)
      expect is_converted(was.size, now.size)
      expect if was.place.has('#') {
        now.place == was.place
      } else {
        is_converted(was.place, now.place)
      }
    }
  }
}

fn millimeters_in(text: Str) -> List<Int> { taken_apart(text, word => word.to_int()).0 }

test "in millimeters, each strip is cut to its figure on the drawings" (seed: u32) {
  design = each(crowded(seed), dishwasher_run(seed))
  strips = of(Survey(design), :millimeters).fillers.entries
  for side in design.room.shape.sides {
    for tier in Tier.all {
      drawn = dimensions.along(design, side, tier, :millimeters)
      in_row = strips.filter(it => it.place.starts_with("{side.label}, {tier.name} row"))
      expect in_row.map(it => millimeters_in(it.size)[0])
        == drawn.filter(it => it.span.content is :filler(_)).map(it => it.width.marks)
    }
  }
}

test "in millimeters, tops reach between their places and add up, and cuts fit" (seed: u32) {
  tables = of(Survey(each(crowded(seed), dishwasher_run(seed))), :millimeters)
  for top in tables.countertops.entries {
    ends = millimeters_in(top.place)
    expect millimeters_in(top.size) == [ends[1] - ends[0], 648]
  }

  expect tables.countertops.totals[0]
    == "{tables.countertops.entries.sum(top => millimeters_in(top.size)[0])} mm"
  for board in tables.toe_kick.entries {
    lengths = millimeters_in(board.size)
    expect 1000 * lengths.sum() + 3175 * (lengths.size - 1) <= 2_438_400
  }
}
