// The tables of the order sheet, as text. The page and the spreadsheet are both made from these.
import csv
import fields
import ../rules/catalog { Hand, Tier, counter_depth, depth_of, heights_of }
import ../rules/cuts { Cut, TopCut }
import ../rules/dimensions
import ../rules/end_panels { EndPanel }
import ../rules/fillers { Filler }
import ../rules/fronts { toe_kick }
import ../rules/inches { figure, show }
import ../rules/kitchen { Kitchen, Spot }
import ../rules/order { Line }
import ../rules/room { Side }
import ../rules/ruler { Reading, Ruler }
import ../rules/seams
import ../rules/skins { Skin }
import ../rules/survey { Survey }
import ../rules/toe_kicks { Board }

pub data Entry { code: Text, item: Text, quantity: Int = 1, size: Text, place: Text }

pub Entry is fields.Fields

pub data Schedule {
  key title: Text,
  size_heading: Text,
  entries: List<Entry>,
  totals: List<Text> = [],
}

// The ruler is for sizes and places. Codes and items stay in inches, since a dealer sells by those.
pub fn of(survey: Survey, ruler: Ruler) -> List<Schedule> {
  spec cabinet_lines =
    order.lines(survey.kitchen).filter(line => line.product.kind.group != :appliance)
  spec appliance_lines =
    order.lines(survey.kitchen).filter(line => line.product.kind.group == :appliance)
  claim result.map(schedule => schedule.title) == [
    "Cabinets", "Fillers", "Panels and skins", "Toe kick", "Handles", "Countertops", "Appliances",
  ]

  // Each line of the order is one row, in one of two tables.
  claim lists(result[0].entries, cabinet_lines)
  claim lists(result[6].entries, appliance_lines)

  // So nobody orders more pieces than they've placed, or fewer.
  claim (result[0].entries + result[6].entries).sum(entry => entry.quantity)
      == survey.kitchen.placed().size by {
    quantities_add_up(result[0].entries, result[6].entries, order.lines(survey.kitchen))
  }

  // There's one of each strip, panel, skin, board and length of countertop.
  claim result[1].entries.size == survey.fillers.size
    and result[2].entries.size == survey.panels.size + skins.of(survey.kitchen).size
    and result[3].entries.size == toe_kicks.boards(survey.kitchen).size
    and result[5].entries.size
      == survey.countertops.flat_map(top => seams.lengths(survey.kitchen, top)).size
  claim every entry in result[1].entries
      + result[2].entries
      + result[3].entries
      + result[5].entries {
    entry.quantity == 1
  }

  lines = order.lines(survey.kitchen)
  cabinets = lines.filter(line => line.product.kind.group != :appliance)
  appliances = lines.filter(line => line.product.kind.group == :appliance)
  widths = widths_drawn(survey.kitchen, ruler)
  (lengths, total) = cuts.of_tops(survey.kitchen, survey.countertops, ruler)
  [
    Schedule {
      title: "Cabinets",
      size_heading: "W × H × D",
      entries: cabinets.map(line => product_entry(line, ruler)),
    },
    Schedule {
      title: "Fillers",
      size_heading: "Cut to W × H",
      entries: survey.fillers.map(filler => filler_entry(filler, widths, ruler)),
    },
    Schedule {
      title: "Panels and skins",
      size_heading: "H × D",
      entries: survey.panels.map(panel => panel_entry(survey, panel, ruler))
        + skins.of(survey.kitchen).map(skin => skin_entry(survey, skin, ruler)),
    },
    Schedule {
      title: "Toe kick",
      size_heading: "Cuts",
      entries: toe_kicks.boards(survey.kitchen).map(board => board_entry(board, ruler)),
    },
    Schedule {
      title: "Handles",
      size_heading: "Length × reach",
      entries: handle_entries(survey, ruler),
    },
    Schedule {
      title: "Countertops",
      size_heading: "Length × depth",
      entries: lengths.map(it => countertop_entry(it, ruler)),
      // Countertops are priced by their length or by their area.
      totals: [total.show(), ruler.show_area(total.length * counter_depth)],
    },
    Schedule {
      title: "Appliances",
      size_heading: "W × H × D",
      entries: appliances.map(line => product_entry(line, ruler)),
    },
  ]
}

spec fn lists(entries: [Entry], lines: [Line]) -> Bool {
  entries.size == lines.size and every i, line in lines {
    entries[i].code == line.product.code() and entries[i].quantity == line.numbers.size
  }
}

proof fn quantities_add_up(cabinets: [Entry], appliances: [Entry], lines: [Line]) {
  require lists(cabinets, lines.filter(line => line.product.kind.group != :appliance))
  require lists(appliances, lines.filter(line => line.product.kind.group == :appliance))
  claim (cabinets + appliances).sum(entry => entry.quantity) == lines.sum(line => line.numbers.size)

  quantities_match(cabinets, lines.filter(line => line.product.kind.group != :appliance))
  quantities_match(appliances, lines.filter(line => line.product.kind.group == :appliance))
}

proof fn quantities_match(entries: [Entry], lines: [Line]) {
  require lists(entries, lines)
  claim entries.sum(entry => entry.quantity) == lines.sum(line => line.numbers.size)
}

fn product_entry(line: Line, ruler: Ruler) -> Entry {
  product = line.product
  (bottom, top) = heights_of(product.kind)
  hinge = if product.has_one_door() { ", hinged {product.hinge.name}" } else { "" }
  Entry {
    code: product.code(),
    item: "{product.kind.label}{hinge}",
    quantity: line.numbers.size,
    size: "{ruler.figure(product.width)} × {ruler.figure(top - bottom)} × {ruler.show(depth_of(product.kind))}",
    place: line.numbers.map(number => "#{number}").join(", "),
  }
}

// The figures on the drawings, by their row and where along it they start.
type Widths = Map<(Side, Tier, Int), Reading>

fn widths_drawn(kitchen: Kitchen, ruler: Ruler) -> Widths {
  var found = Widths()
  for side in kitchen.room.shape.sides {
    for tier in Tier.all {
      for it in dimensions.along(kitchen, side, tier, ruler) {
        found[(side, tier, it.span.from)] = it.width
      }
    }
  }

  found
}

fn filler_entry(filler: Filler, widths: Widths, ruler: Ruler) -> Entry {
  width = widths.get((filler.side, filler.tier, filler.x.from))
    else panic("every filler is in its row's dimensions")
  Entry {
    code: "F{figure(filler.stock_width())}",
    item: "{show(filler.stock_width())} filler strip",
    size: "{width.figure()} × {ruler.show(filler.z.size())}",
    place: "{filler.side.label}, {filler.tier.name} row, at {ruler.show(filler.x.from)}",
  }
}

fn panel_entry(survey: Survey, panel: EndPanel, ruler: Ruler) -> Entry {
  block = panel.block()
  Entry {
    code: "DWP",
    item: "{show(block.x.size())} dishwasher panel",
    size: "{ruler.figure(block.z.size())} × {ruler.show(block.y.size())}",
    place: side_of(survey, panel.dishwasher, panel.hand),
  }
}

fn skin_entry(survey: Survey, skin: Skin, ruler: Ruler) -> Entry {
  Entry {
    code: "SK",
    item: "Finished skin",
    size: "{ruler.figure(skin.z.size())} × {ruler.show(skin.depth)}",
    place: side_of(survey, skin.cabinet, skin.hand),
  }
}

fn side_of(survey: Survey, spot: Spot, hand: Hand) -> Text {
  piece = survey.piece(spot) else panic("only a placed piece has sides")
  "#{piece.number} {hand.name}"
}

// The places are in the same order as the cuts.
fn board_entry(board: Board, ruler: Ruler) -> Entry {
  all = cuts.of_board(board, ruler)
  Entry {
    code: "TK{figure(toe_kicks.board_length)}",
    item: "{figure(toe_kicks.board_length)} × {show(toe_kick)} toe kick board",
    size: all.map(cut => cut.length.show()).join(", "),
    place: all.map(place_of).join("; "),
  }
}

fn place_of(cut: Cut) -> Text { "{cut.side.label}, {cut.from.show()} to {cut.to.show()}" }

// They're all of one style, so there's one line at most.
fn handle_entries(survey: Survey, ruler: Ruler) -> List<Entry> {
  (style, counts) = (survey.kitchen.style.handle, order.handles(survey.pieces))
  if counts.size == 0 { return [] }
  [
    Entry {
      code: "H-{style.name.upper_ascii()}",
      item: style.label,
      quantity: counts.values().sum(),
      size: "{ruler.figure(style.length)} × {ruler.show(style.reach)}",
      place: counts.map((number, count) => "{count} on #{number}").join(", "),
    },
  ]
}

fn countertop_entry(it: TopCut, ruler: Ruler) -> Entry {
  TopCut { length, cut } = it
  var item = "Countertop"
  if length.cutouts > 0 {
    item.add(", {length.cutouts.with_noun("sink cutout", "sink cutouts")}")
  }

  if length.x.size() > seams.longest_length { item.add(", needs a seam") }
  Entry {
    code: "CT",
    item,
    size: "{cut.length.figure()} × {ruler.show(counter_depth)}",
    place: place_of(cut),
  }
}

pub fn Schedule.summary(self) -> Text {
  (["{@entries.sum(entry => entry.quantity)}"] + @totals).join(" · ")
}

// Returns a row of headings, and then a row for each entry of each table.
fn spreadsheet(schedules: [Schedule]) -> List<List<Text>> {
  claim every row in result { row.size == 6 }
  claim spells_out(result, schedules.flat_map(schedule => schedule.entries))

  var rows: List<List<Text>> = [["List", "Code", "Item", "Quantity", "Size", "Where"]]
  for index, schedule in schedules {
    for at, entry in schedule.entries {
      invariant spells_out(
        rows,
        schedules[..index].flat_map(it => it.entries) + schedule.entries[..at],
      )

      rows.push([
        schedule.title,
        entry.code,
        entry.item,
        "{entry.quantity}",
        entry.size,
        entry.place,
      ])
    }
  }

  rows
}

spec fn spells_out(rows: [List<Text>], entries: [Entry]) -> Bool {
  rows.size == 1 + entries.size and every i, entry in entries {
    rows[i + 1] is [_, code, _, quantity, _, _]
      and code == entry.code
      and quantity == signed_decimal(entry.quantity)
  }
}

pub fn to_csv(schedules: [Schedule]) -> Text {
  // The text reads back as those rows, cell for cell.
  claim csv.is_written_table(result, spreadsheet(schedules), ',', true)

  rows = spreadsheet(schedules)
  var out = csv.Writer.for_people(',')
  for index, row in rows {
    // What's been written so far reads back as the rows so far.
    invariant csv.is_written_table(out.pending_text(), rows[..index], ',', true)

    spec before = out.pending_text()
    out.write_row(row)
    proof csv.written_table_grows(out.pending_text(), before, rows, index, out)
  }

  out.take_text()
}
