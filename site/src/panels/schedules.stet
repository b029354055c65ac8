// The tables of the order sheet, as text. The page and the spreadsheet are both made from these.
import fields
import ../rules/catalog { Hand, Tier, counter_depth, depth_of, heights_of }
import ../rules/cuts { Cut, TopCut }
import ../rules/dimensions
import ../rules/end_panels { EndPanel }
import ../rules/fillers { Filler }
import ../rules/fronts { toe_kick }
import ../rules/inches { figure, show }
import ../rules/kitchen { Kitchen, Spot }
import ../rules/order { Line }
import ../rules/room { Side }
import ../rules/ruler { Reading, Ruler }
import ../rules/seams
import ../rules/skins { Skin }
import ../rules/survey { Survey }
import ../rules/toe_kicks { Board }

pub data Entry { code: Text, item: Text, quantity: Int = 1, size: Text, place: Text }

pub Entry is fields.Fields

pub data Schedule {
  key title: Text,
  size_heading: Text,
  entries: List<Entry>,
  totals: List<Text> = [],
}

pub data Schedules {
  cabinets: Schedule,
  fillers: Schedule,
  panels_and_skins: Schedule,
  toe_kick: Schedule,
  handles: Schedule,
  countertops: Schedule,
  appliances: Schedule,
}

// This is their order on the sheet and in the spreadsheet.
pub fn Schedules.in_order(self) -> List<Schedule> {
  [@cabinets, @fillers, @panels_and_skins, @toe_kick, @handles, @countertops, @appliances]
}

// The ruler is for sizes and places. Codes and items stay in inches, since a dealer sells by those.
pub fn of(survey: Survey, ruler: Ruler) -> Schedules {
  spec cabinet_lines =
    order.lines(survey.kitchen).filter(line => line.product.kind.group != :appliance)
  spec appliance_lines =
    order.lines(survey.kitchen).filter(line => line.product.kind.group == :appliance)

  // Each table is listed once, in this order, and under its own title.
  claim result.in_order().map(schedule => (schedule.title, schedule.entries)) == [
    ("Cabinets", result.cabinets.entries),
    ("Fillers", result.fillers.entries),
    ("Panels and skins", result.panels_and_skins.entries),
    ("Toe kick", result.toe_kick.entries),
    ("Handles", result.handles.entries),
    ("Countertops", result.countertops.entries),
    ("Appliances", result.appliances.entries),
  ]

  // Each line of the order is one row, in one of two tables.
  claim lists(result.cabinets.entries, cabinet_lines)
  claim lists(result.appliances.entries, appliance_lines)

  // So nobody orders more pieces than they've placed, or fewer.
  claim (result.cabinets.entries + result.appliances.entries).sum(entry => entry.quantity)
      == survey.kitchen.placed().size by {
    quantities_add_up(
      result.cabinets.entries,
      result.appliances.entries,
      order.lines(survey.kitchen),
    )
  }

  // There's one of each strip, panel, skin, board and length of countertop.
  claim result.fillers.entries.size == survey.fillers.size
    and result.panels_and_skins.entries.size == survey.panels.size + skins.of(survey.kitchen).size
    and result.toe_kick.entries.size == toe_kicks.boards(survey.kitchen).size
    and result.countertops.entries.size
      == survey.countertops.flat_map(top => seams.lengths(survey.kitchen, top)).size
  claim every entry in result.fillers.entries
      + result.panels_and_skins.entries
      + result.toe_kick.entries
      + result.countertops.entries {
    entry.quantity == 1
  }

  lines = order.lines(survey.kitchen)
  cabinets = lines.filter(line => line.product.kind.group != :appliance)
  appliances = lines.filter(line => line.product.kind.group == :appliance)
  widths = widths_drawn(survey.kitchen, ruler)
  (lengths, total) = cuts.of_tops(survey.kitchen, survey.countertops, ruler)
  Schedules {
    cabinets: Schedule {
      title: "Cabinets",
      size_heading: "W × H × D",
      entries: cabinets.map(line => product_entry(line, ruler)),
    },
    fillers: Schedule {
      title: "Fillers",
      size_heading: "Cut to W × H",
      entries: survey.fillers.map(filler => filler_entry(filler, widths, ruler)),
    },
    panels_and_skins: Schedule {
      title: "Panels and skins",
      size_heading: "H × D",
      entries: survey.panels.map(panel => panel_entry(survey, panel, ruler))
        + skins.of(survey.kitchen).map(skin => skin_entry(survey, skin, ruler)),
    },
    toe_kick: Schedule {
      title: "Toe kick",
      size_heading: "Cuts",
      entries: toe_kicks.boards(survey.kitchen).map(board => board_entry(board, ruler)),
    },
    handles: Schedule {
      title: "Handles",
      size_heading: "Length × reach",
      entries: handle_entries(survey, ruler),
    },
    countertops: Schedule {
      title: "Countertops",
      size_heading: "Length × depth",
      entries: lengths.map(it => countertop_entry(it, ruler)),
      // Countertops are priced by their length or by their area.
      totals: [total.show(), ruler.show_area(total.length * counter_depth)],
    },
    appliances: Schedule {
      title: "Appliances",
      size_heading: "W × H × D",
      entries: appliances.map(line => product_entry(line, ruler)),
    },
  }
}

spec fn lists(entries: [Entry], lines: [Line]) -> Bool {
  entries.size == lines.size and every i, line in lines {
    entries[i].code == line.product.code() and entries[i].quantity == line.numbers.size
  }
}

proof fn quantities_add_up(cabinets: [Entry], appliances: [Entry], lines: [Line]) {
  require lists(cabinets, lines.filter(line => line.product.kind.group != :appliance))
  require lists(appliances, lines.filter(line => line.product.kind.group == :appliance))
  claim (cabinets + appliances).sum(entry => entry.quantity) == lines.sum(line => line.numbers.size)

  quantities_match(cabinets, lines.filter(line => line.product.kind.group != :appliance))
  quantities_match(appliances, lines.filter(line => line.product.kind.group == :appliance))
}

proof fn quantities_match(entries: [Entry], lines: [Line]) {
  require lists(entries, lines)
  claim entries.sum(entry => entry.quantity) == lines.sum(line => line.numbers.size)
}

fn product_entry(line: Line, ruler: Ruler) -> Entry {
  product = line.product
  (bottom, top) = heights_of(product.kind)
  hinge = if product.has_one_door() { ", hinged {product.hinge.name}" } else { "" }
  Entry {
    code: product.code(),
    item: "{product.kind.label}{hinge}",
    quantity: line.numbers.size,
    size: "{ruler.figure(product.width)} × {ruler.figure(top - bottom)} × {ruler.show(depth_of(product.kind))}",
    place: line.numbers.map(number => "#{number}").join(", "),
  }
}

// The figures on the drawings, by their row and where along it they start.
type Widths = Map<(Side, Tier, Int), Reading>

fn widths_drawn(kitchen: Kitchen, ruler: Ruler) -> Widths {
  var found = Widths()
  for side in kitchen.room.shape.sides {
    for tier in Tier.all {
      for it in dimensions.along(kitchen, side, tier, ruler) {
        found[(side, tier, it.span.from)] = it.width
      }
    }
  }

  found
}

fn filler_entry(filler: Filler, widths: Widths, ruler: Ruler) -> Entry {
  width = widths.get((filler.side, filler.tier, filler.x.from))
    else panic("every filler is in its row's dimensions")
  Entry {
    code: "F{figure(filler.stock_width())}",
    item: "{show(filler.stock_width())} filler strip",
    size: "{width.figure()} × {ruler.show(filler.z.size())}",
    place: "{filler.side.label}, {filler.tier.name} row, at {ruler.show(filler.x.from)}",
  }
}

fn panel_entry(survey: Survey, panel: EndPanel, ruler: Ruler) -> Entry {
  block = panel.block()
  Entry {
    code: "DWP",
    item: "{show(block.x.size())} dishwasher panel",
    size: "{ruler.figure(block.z.size())} × {ruler.show(block.y.size())}",
    place: side_of(survey, panel.dishwasher, panel.hand),
  }
}

fn skin_entry(survey: Survey, skin: Skin, ruler: Ruler) -> Entry {
  Entry {
    code: "SK",
    item: "Finished skin",
    size: "{ruler.figure(skin.z.size())} × {ruler.show(skin.depth)}",
    place: side_of(survey, skin.cabinet, skin.hand),
  }
}

fn side_of(survey: Survey, spot: Spot, hand: Hand) -> Text {
  piece = survey.piece(spot) else panic("only a placed piece has sides")
  "#{piece.number} {hand.name}"
}

// The places are in the same order as the cuts.
fn board_entry(board: Board, ruler: Ruler) -> Entry {
  all = cuts.of_board(board, ruler)
  Entry {
    code: "TK{figure(toe_kicks.board_length)}",
    item: "{figure(toe_kicks.board_length)} × {show(toe_kick)} toe kick board",
    size: all.map(cut => cut.length.show()).join(", "),
    place: all.map(place_of).join("; "),
  }
}

fn place_of(cut: Cut) -> Text { "{cut.side.label}, {cut.from.show()} to {cut.to.show()}" }

// They're all of one style, so there's one line at most.
fn handle_entries(survey: Survey, ruler: Ruler) -> List<Entry> {
  (style, counts) = (survey.kitchen.style.handle, order.handles(survey.pieces))
  if counts.size == 0 { return [] }
  [
    Entry {
      code: "H-{style.name.upper_ascii()}",
      item: style.label,
      quantity: counts.values().sum(),
      size: "{ruler.figure(style.length)} × {ruler.show(style.reach)}",
      place: counts.map((number, count) => "{count} on #{number}").join(", "),
    },
  ]
}

fn countertop_entry(it: TopCut, ruler: Ruler) -> Entry {
  TopCut { length, cut } = it
  var item = "Countertop"
  if length.cutouts > 0 {
    item.add(", {length.cutouts.with_noun("sink cutout", "sink cutouts")}")
  }

  if length.x.size() > seams.longest_length { item.add(", needs a seam") }
  Entry {
    code: "CT",
    item,
    size: "{cut.length.figure()} × {ruler.show(counter_depth)}",
    place: place_of(cut),
  }
}

pub fn Schedule.summary(self) -> Text {
  (["{@entries.sum(entry => entry.quantity)}"] + @totals).join(" · ")
}
