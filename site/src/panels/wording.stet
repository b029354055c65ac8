// The sentences of the door check.
import ../rules/fix { Fix }
import ../rules/hoods
import ../rules/inches
import ../rules/kitchen { Kitchen, Slot, Spot }
import ../rules/remedy { Proposal }
import ../rules/spans { Span }
import ../rules/survey { Jam, Survey }
import ../rules/warnings { Warning }

pub fn name(survey: Survey, spot: Spot) -> Text {
  piece = survey.piece(spot) else panic("only a placed piece is named")
  "{piece.product.kind.label} #{piece.number}"
}

// This is the name as it goes in the middle of a sentence.
pub fn lower_name(survey: Survey, spot: Spot) -> Text {
  whole = name(survey, spot)
  whole[..1].lower_ascii() + whole[1..]
}

pub fn headline(survey: Survey, jam: Jam) -> Text {
  target = if jam.collision.target is :cabinet(spot) {
    lower_name(survey, spot)
  } else {
    "the wall"
  }

  "{name(survey, jam.collision.mover)} hits {target}"
}

pub fn detail(jam: Jam) -> Text {
  stop = if jam.collision.target == :wall { "the wall" } else { "the {jam.part.name}" }
  if jam.motion is :slides(travel) {
    free = (jam.openness * F64(travel)).round().to_int_clamped(0, travel)
    return "It slides {inches.show(free)} of {inches.show(travel)}, into {stop}."
  }

  if jam.openness == 1.0 { return "Its door grazes {stop}." }
  "It swings {(jam.openness * 90.0).to_fixed(0)}° of 90°, into {stop}."
}

// Returns a proposal's title, and what it does.
pub fn remedy(survey: Survey, proposal: Proposal) -> (Text, Text) {
  // The lengths in the sentence are those of the change itself.
  claim if proposal.remedy is :wider_filler(_, gap) | :narrower_cabinet(_, gap) {
    result.1.contains(" of {inches.show(gap.width())}.")
  }

  claim if proposal.remedy is :narrower_cabinet(slot, _) {
    proposal.fix.before.unit(slot) is some(was)
      and proposal.fix.after.unit(slot) is some(now)
      and result.1.contains(
        " from {inches.show(was.product.width)} to {inches.show(now.product.width)},"
      )
  }

  // Every appliance that moves is named.
  claim every slot: Slot {
    if proposal.fix.before.product(:in_row(slot))?.kind.group == :appliance
        and proposal.fix.after.unit(slot)?.at != proposal.fix.before.unit(slot)?.at {
      result.1.contains(lower_name(survey, :in_row(slot)))
    }
  }

  (title, sentence) = change(survey, proposal)
  (title, sentence + also_moved(survey, proposal) + hoods_off_center(survey, proposal.fix))
}

fn change(survey: Survey, proposal: Proposal) -> (Text, Text) {
  (before, after) = (proposal.fix.before, proposal.fix.after)
  match proposal.remedy {
    :wider_filler(slot, gap) => (
      if gap.content is :filler(_) { "Wider filler" } else { "Wider gap" },
      "Slide {lower_name(survey, :in_row(slot))} over, for {space(gap)}.",
    )
    :narrower_cabinet(slot, gap) => (
      "Narrower cabinet",
      "Change {lower_name(survey, :in_row(slot))} from {width(before, slot)} to {width(after, slot)}, which leaves {space(gap)}.",
    )
    :other_hinge(slot) =>
      ("Other hinge", "Hinge {lower_name(survey, :in_row(slot))} on its other side.")
  }
}

// Appliances have fixed connections, so they're named where cabinets aren't.
fn also_moved(survey: Survey, proposal: Proposal) -> Text {
  claim every slot in proposal.fix.moved_appliances() {
    slot == proposal.remedy.named() or result.contains(lower_name(survey, :in_row(slot)))
  }

  names = proposal.fix.moved_appliances()
    .filter(slot => slot != proposal.remedy.named())
    .map(slot => lower_name(survey, :in_row(slot)))
  if names.is_empty() { "" } else { " It also moves {listed(names)}." }
}

fn listed(names: [Text]) -> Text {
  claim every item in names { result.contains(item) }

  var text = ""
  for index, item in names {
    if index > 0 {
      text.add(if index == names.size - 1 { " and " } else { ", " })
    }

    text.add(item)
  }

  text
}

expect listed(["a", "b", "c"]) == "a, b and c"

// Returns a sentence for each hood that a fix takes further off center.
fn hoods_off_center(survey: Survey, fix: Fix) -> Text {
  var text = ""
  for placed in fix.before.placed() {
    if placed.product.kind != :hood { continue }
    was = hoods.distance_off_center(fix.before, placed.spot) else continue
    if hoods.distance_off_center(fix.after, placed.spot) is some(now) and now > was {
      text.add(" {name(survey, placed.spot)} ends up off center by {inches.show(now)}.")
    }
  }

  text
}

fn space(gap: Span) -> Text {
  "a {if gap.content is :filler(_) { "filler" } else { "gap" }} of {inches.show(gap.width())}"
}

fn width(kitchen: Kitchen, slot: Slot) -> Text {
  inches.show((kitchen.unit(slot) else panic("a fix keeps every unit")).product.width)
}

// A countertop that covers two windows has the same sentence for both, and that's said once.
pub fn cautions(survey: Survey) -> List<Text> {
  Set.of(warnings.find(survey.kitchen).map(warning => caution(survey, warning))).keys()
}

pub fn caution(survey: Survey, warning: Warning) -> Text {
  match warning {
    :covers(spot, opening) => "{name(survey, spot)} covers part of a {opening.name}."
    :overlaps(first, second) => "{name(survey, first)} overlaps {lower_name(survey, second)}."
    :in_wall(spot) => "{name(survey, spot)} runs into the wall."
    :over_range(cabinet) => "{name(survey, cabinet)} hangs over the burners."
    :off_plumbing(sink) => "{name(survey, sink)} isn't over the plumbing."
    :off_center(hood) => "{name(survey, hood)} isn't centered over a range."
    :no_panel(dishwasher, hand) =>
      "{name(survey, dishwasher)} has no room for its {hand.name} panel."
    :countertop_covers(top, _, opening) =>
      "The {top.name} wall's countertop covers part of a {opening.kind.name}."
    :countertop_cuts(top, spot) =>
      "The {top.name} wall's countertop runs into {lower_name(survey, spot)}."
    :corners_left_out(tier) => "The back wall is too short for the corner cabinets in the {tier.name} row, so they aren't ordered."
  }
}
