// Adds up a row by what its inches are used for.
import ./catalog { Tier }
import ./kitchen { Kitchen }
import ./room { Side }
import ./spans { Span }

pub table Use | label: Str {
  cabinets    | "cabinets"
  appliances  | "appliances"
  corners     | "corners"
  fillers     | "fillers"
  panels      | "panels"
  open        | "open"
}

pub data Share { key use: Use, length: Int }

// Leaves out the uses that the row doesn't have.
pub fn of(kitchen: Kitchen, side: Side, tier: Tier) -> List<Share> {
  claim result.sum(share => share.length) == kitchen.room.wall(side).length

  // Each total is of just what its label says, so the open gaps are all that's left.
  spec row = kitchen.row(side, tier)
  claim total(result, :cabinets) == spans.cabinets_width(row.units)
  claim total(result, :appliances) == spans.appliances_width(row.units)
  claim total(result, :corners) == kitchen.room.wall(side).length - row.bounds.length()
  claim total(result, :fillers) == spans.along(kitchen, side, tier).sum(span => span.filler_width())
  claim total(result, :panels) == spans.along(kitchen, side, tier).sum(span => span.panel_width())
  claim every share in result { share.length > 0 }
  claim every use: Use {
    total(result, use) == width_of(spans.along(kitchen, side, tier), use)
  }

  claim every share in result { share.length == total(result, share.use) }
  claim every use: Use { result.count(share => share.use == use) <= 1 }

  var shares = List<Share>()
  all = spans.along(kitchen, side, tier)
  for index, span in all {
    invariant shares.sum(share => share.length) == all[..index].sum(it => it.width())
    invariant total(shares, :cabinets) == all[..index].sum(it => it.cabinet_width())
    invariant total(shares, :appliances) == all[..index].sum(it => it.appliance_width())
    invariant total(shares, :corners) == all[..index].sum(it => it.corner_width())
    invariant total(shares, :fillers) == all[..index].sum(it => it.filler_width())
    invariant total(shares, :panels) == all[..index].sum(it => it.panel_width())
    invariant every share in shares { share.length > 0 }
    invariant every use: Use { total(shares, use) == width_of(all[..index], use) }
    invariant every use: Use { shares.count(share => share.use == use) <= 1 }

    match shares.find_where(share => share.use == use_of(span)) {
      some(at) => shares[at].length += span.width()
      none => shares.push(Share { use: use_of(span), length: span.width() })
    }
  }

  shares.sort_by(share => Int(share.use))
  prove every i in 0..shares.size { shares[i].length == total(shares, shares[i].use) } by {
    is_whole_total(shares, i)
  }

  shares
}

pub spec fn width_of(all: [Span], use: Use) -> Int {
  all.sum(span => if use_of(span) == use { span.width() } else { 0 })
}

pub spec fn total(shares: [Share], use: Use) -> Int {
  shares.sum(share => if share.use == use { share.length } else { 0 })
}

proof fn is_whole_total(shares: [Share], i: Int) {
  require 0 <= i < shares.size and shares.count(share => share.use == shares[i].use) <= 1
  claim shares[i].length == total(shares, shares[i].use)

  if i > 0 { is_whole_total(shares[1..], i - 1) }
}

// A window, a doorway or the top of a pantry is an open gap as far as its row is concerned.
pub fn use_of(span: Span) -> Use {
  match span.content {
    :unit(_, product) => if product.kind.group == :appliance { :appliances } else { :cabinets }
    :corner(_) => :corners
    :filler(_) => :fillers
    :panel(_) => :panels
    :open | :blocked(_) => :open
  }
}
