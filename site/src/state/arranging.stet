// The changes that can be made to the cabinets, each with what to say if it can't be made.
import widgets/toasts
import ../rules/catalog { Hand, Product }
import ../rules/inches
import ../rules/kitchen { Slot, Spot }
import ../rules/placing { Landing }
import ../rules/room { Side }
import ../rules/row { Unit }
import ./design
import ./viewing

// This is none while a corner is selected, since a corner's cabinet isn't in a row.
pub live selected_unit: (Slot, Unit)? = if design.selected is some(:in_row(slot))
    and design.kitchen.unit(slot) is some(unit) {
  (slot, unit)
} else {
  none
}

// Each cabinet on the stage has an element with this id, which takes the keyboard's focus.
pub fn grip_id(spot: Spot) -> HtmlName {
  match spot {
    :in_row(slot) => "grip-{slot.side.name}-{slot.tier.name}-{slot.index}"
    :in_corner(hand, tier) => "grip-{hand.name}-{tier.name}-corner"
  }
}

pub fn focus_selected() { Window.focus(grip_id(design.selected else return)) }

pub fn land(landing: Landing) {
  design.change_to(landing.kitchen)
  design.select(:in_row(landing.slot))
  viewing.reveal_row(landing.slot.side, landing.slot.tier)
}

// While one wall is on the stage, only that wall is tried.
pub fn add(product: Product) {
  used = design.kitchen.room.shape.sides
  (sides, place) = if viewing.current is :wall(side) {
    (used.filter(it => it == side), "this wall")
  } else {
    (used.sorted_by(it => it != Side.back), "any wall")
  }

  match placing.add(design.kitchen, product, sides) {
    some(landing) => land(landing)
    none => toasts.show(
      "There's no room for {inches.show(product.width)} more on {place}.",
      kind: :warning,
    )
  }
}

pub fn remove() {
  (slot, _) = @selected_unit else return
  design.change_to(placing.remove(design.kitchen, slot) else return)
  design.select(none)
}

pub fn nudge(distance: Int) {
  (slot, _) = @selected_unit else return
  design.change_to(placing.nudge(design.kitchen, slot, distance) else return)
}

pub fn swap(toward: Hand) {
  (slot, _) = @selected_unit else return
  land(placing.swap(design.kitchen, slot, toward) else return)
}

pub fn exchange(product: Product) {
  (slot, _) = @selected_unit else return
  match placing.exchange(design.kitchen, slot, product) {
    some(changed) => design.change_to(changed)
    none => toasts.show(
      "This row has no room for one that's {inches.show(product.width)} wide.",
      kind: :warning,
    )
  }
}
