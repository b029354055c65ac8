// Adds up a row by what its inches are used for.
import ./catalog { Tier }
import ./kitchen { Kitchen }
import ./room { Side }
import ./spans { Span }

pub table Use | label: Str {
  cabinets    | "cabinets"
  appliances  | "appliances"
  corners     | "corners"
  fillers     | "fillers"
  open        | "open"
}

pub data Share { key use: Use, length: Int }

// Leaves out the uses that the row doesn't have.
pub fn of(kitchen: Kitchen, side: Side, tier: Tier) -> List<Share> {
  claim result.sum(share => share.length) == kitchen.room.wall(side).length

  var shares = List<Share>()
  for span in spans.along(kitchen, side, tier) {
    match shares.find_where(share => share.use == use_of(span)) {
      some(at) => shares[at].length += span.width()
      none => shares.push(Share { use: use_of(span), length: span.width() })
    }
  }

  shares.sort_by(share => Int(share.use))
  shares
}

// A window, a doorway or the top of a pantry is an open gap as far as its row is concerned.
fn use_of(span: Span) -> Use {
  match span.content {
    :unit(_, product) => if product.kind.group == :appliance { :appliances } else { :cabinets }
    :corner(_) => :corners
    :filler => :fillers
    :open | :blocked(_) => :open
  }
}
