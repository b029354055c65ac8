// What a proposal says that its fix does. This file is the only place where a Proposal can be made,
// so none can say one thing and do another.
import ./catalog { Hand, Product, Tier }
import ./fix { Fix }
import ./kitchen { Kitchen, Slot }
import ./room { Side }
import ./row { Unit }
import ./spans { Span }

// A wider filler or a narrower cabinet opens up a `gap`, which is in the row of `slot`.
pub type Remedy =
  | wider_filler(slot: Slot, gap: Span)
  | narrower_cabinet(slot: Slot, gap: Span)
  | other_hinge(slot: Slot)

// Returns the piece that it names.
pub fn Remedy.named(self) -> Slot {
  match self {
    :wider_filler(slot, _) | :narrower_cabinet(slot, _) | :other_hinge(slot) => slot
  }
}

pub type Proposal { pub readonly remedy: Remedy, pub readonly fix: Fix }
  // The piece that's named slides away from the gap, and no piece changes its width or its hinge.
  claim if @remedy is :wider_filler(named, gap) {
    opens_up(@fix, named, gap) and slides_away(@fix, named, gap) and every slot: Slot {
      @fix.after.unit(slot)?.product == @fix.before.unit(slot)?.product
    }
  }
  // The cabinet that's named gets narrower, and no other piece changes its width or its hinge.
  claim if @remedy is :narrower_cabinet(named, gap) {
    opens_up(@fix, named, gap) and narrows(@fix, named) and every slot: Slot {
      slot == named or @fix.after.unit(slot)?.product == @fix.before.unit(slot)?.product
    }
  }
  // One door changes sides, and nothing else changes at all.
  claim if @remedy is :other_hinge(named) {
    rehinges(@fix, named) and every slot: Slot {
      slot == named or @fix.after.unit(slot) == @fix.before.unit(slot)
    }
  }
  // Nothing moves but in the named piece's row, or over it, where a hood follows its range.
  claim every slot: Slot {
    if @fix.after.unit(slot) != @fix.before.unit(slot) {
      slot.side == @remedy.named().side
        and (slot.tier == @remedy.named().tier or slot.tier == :upper)
    }
  }

// The gap is one of the row's dimensions afterward, and is wider than any gap that was there.
spec fn opens_up(fix: Fix, slot: Slot, gap: Span) -> Bool {
  gap.content is :filler(_) | :open
    and spans.along(fix.after, slot.side, slot.tier).has(gap)
    and every was in spans.along(fix.before, slot.side, slot.tier) {
      if was.content is :filler(_) | :open and was.from < gap.to and gap.from < was.to {
        was.to - was.from < gap.to - gap.from
      }
    }
}

// Only the piece's own panel may stand between it and the gap.
spec fn slides_away(fix: Fix, slot: Slot, gap: Span) -> Bool {
  (some(was), some(now)) = (fix.before.unit(slot), fix.after.unit(slot)) else return false
  row = spans.along(fix.after, slot.side, slot.tier)
  (now.at > was.at
      and (gap.to == now.at or row.has(Span { from: gap.to, to: now.at, content: :panel(:left) })))
    or (now.at < was.at
      and (gap.from == now.end()
        or row.has(Span { from: now.end(), to: gap.from, content: :panel(:right) })))
}

spec fn narrows(fix: Fix, slot: Slot) -> Bool {
  was = fix.before.unit(slot)?.product else return false
  now = fix.after.unit(slot)?.product else return false
  now == Product { ..was, width: now.width }
    and now.width < was.width
    and was.kind.widths().has(now.width)
    and was.kind.group != :appliance
}

spec fn rehinges(fix: Fix, slot: Slot) -> Bool {
  (some(was), some(now)) = (fix.before.unit(slot), fix.after.unit(slot)) else return false
  was.product.has_one_door()
    and now.product.hinge != was.product.hinge
    and now == Unit { ..was, product: Product { ..was.product, hinge: now.product.hinge } }
}

pub fn Proposal.checked(remedy: Remedy, fix: Fix) -> Proposal? {
  if not remedy.accounts_for(fix) { return none }
  (was, now) = (try fix.before.unit(remedy.named()), try fix.after.unit(remedy.named()))
  is_done = match remedy {
    :wider_filler(slot, gap) => now.at != was.at
      and is_beside(fix.after, slot, now, gap, if now.at > was.at { :left } else { :right })
      and is_widened(fix, slot, gap)
    :narrower_cabinet(slot, gap) =>
      now.product.width < was.product.width and is_widened(fix, slot, gap)
    :other_hinge(_) => was.product.has_one_door() and now.product.hinge != was.product.hinge
  }

  if is_done { Proposal { remedy, fix } } else { none }
}

fn Remedy.accounts_for(self, fix: Fix) -> Bool {
  claim every slot: Slot {
    if result and fix.before.unit(slot) is some(was) {
      fix.after.unit(slot) is some(now) and @allows(slot, was, now)
    }
  }

  Side.all.all(side => Tier.all.all(tier => @accounts_for_row(fix, side, tier)))
}

fn Remedy.accounts_for_row(self, fix: Fix, side: Side, tier: Tier) -> Bool {
  after = fix.after.row(side, tier).units
  for index, was in fix.before.row(side, tier).units {
    if not @allows(Slot { side, tier, index }, was, after.get(index) else return false) {
      return false
    }
  }

  true
}

fn Remedy.allows(self, slot: Slot, was: Unit, now: Unit) -> Bool {
  named = @named()
  may_move = self is not :other_hinge(_)
    and slot.side == named.side
    and (slot.tier == named.tier or slot.tier == :upper)
  (now.at == was.at or may_move)
    and (now.product.width == was.product.width
      or (slot == named and self is :narrower_cabinet(_, _)))
    and (now.product.hinge == was.product.hinge or (slot == named and self is :other_hinge(_)))
}

fn is_beside(kitchen: Kitchen, slot: Slot, unit: Unit, gap: Span, hand: Hand) -> Bool {
  (from, to): (Int, Int) = if hand == :left { (gap.to, unit.at) } else { (unit.end(), gap.from) }
  panel = Span { from, to, content: :panel(hand) }
  from == to or spans.along(kitchen, slot.side, slot.tier).has(panel)
}

fn is_widened(fix: Fix, slot: Slot, gap: Span) -> Bool {
  gaps(fix.after, slot).has(gap)
    and gaps(fix.before, slot)
      .all(was => was.to <= gap.from or gap.to <= was.from or was.width() < gap.width())
}

fn gaps(kitchen: Kitchen, slot: Slot) -> List<Span> {
  spans.along(kitchen, slot.side, slot.tier).filter(span => span.content is :filler(_) | :open)
}
