// A drag. Nothing is changed until the drop: the stage shows what would happen, which is always
// worked out afresh from the saved kitchen, so pushed cabinets spring back and a cancel has nothing
// to undo.
import page
import extra/sortable/dragging
import widgets/toasts
import ../drawings/frame
import ../rules/catalog { Product }
import ../rules/kitchen { Slot, Spot }
import ../rules/placing { Landing }
import ../rules/room { Side }
import ../rules/survey { Survey }
import ./arranging
import ./design
import ./viewing

// `from` is none for something out of the catalog. `offset` is how far its middle is from where it
// was grabbed.
pub data Load { product: Product, from: Slot? = none, offset: Int = 0 }

pub var load: Load? = none

// This is the wall that the pointer is nearest to, and how far along it.
var aim: (Side, Int)? = none

live drag = dragging.drag<Load>(
  on.lift: lift(value),
  on.follow: follow(),
  on.drop: put_down(),
  on.cancel: let_go(),
)

pub live pointer = @drag.pointer

pub live landing = if @load is some(load) and @aim is some((side, along)) {
  landing_for(load, side, along)
} else {
  none
}

pub live is_refused = @aim is not none and @landing is none

// These are what the stage shows, whether or not there's a drag.
pub live shown = if @landing is some(landing) { Survey(landing.kitchen) } else { design.surveyed }

pub live highlighted: Spot? = if @landing is some(landing) {
  Spot.in_row(landing.slot)
} else {
  design.selected
}

// An Undo or another tab can change the kitchen in the middle of a drag, and put something else in
// its slot.
task cancel_on_change {
  restart on design.kitchen

  cancel()
}

pub fn cancel() {
  @drag.stop()
  let_go()
}

pub fn press_product(product: Product, event: PointerEvent) {
  @drag.begin(Load { product }, event.handle)
}

pub fn press_placed(spot: Spot, event: PointerEvent) {
  :in_row(slot) = spot else return
  unit = design.kitchen.unit(slot) else return
  (side, along) = aim_at(event.client_x, event.client_y) else return
  offset = if side == slot.side { unit.middle() - along } else { 0 }
  @drag.begin(Load { product: unit.product, from: slot, offset }, event.handle)
}

fn lift(lifted: Load) {
  @load = lifted
  if viewing.current == :perspective { viewing.show(:plan) }
  viewing.show_tier(lifted.product.kind.tier)
  follow()
}

fn follow() { @aim = aim_at(@drag.pointer.x, @drag.pointer.y) }

fn put_down() {
  (outcome, was_refused) = (copy @landing, @is_refused)
  let_go()
  if outcome is some(landed) {
    arranging.land(landed)
    arranging.focus_selected()
  }

  if was_refused { toasts.show("There's no room for it there.", kind: :warning) }
}

fn let_go() {
  @load = none
  @aim = none
}

fn aim_at(client_x: F64, client_y: F64) -> (Side, Int)? {
  room = design.kitchen.room
  box = try page.rect("#drawing > svg")
  (x, y) = (client_x - box.x, client_y - box.y)
  match viewing.current {
    :wall(side) => (
      side,
      (try frame.of_wall(room, side, viewing.lettering).point_at(x, y, box.width, box.height)).0,
    )
    :perspective => none
    :plan => {
      (across, down) =
        try frame.of_plan(room, viewing.lettering).point_at(x, y, box.width, box.height)
      frame.nearest_wall(room, across, down)
    }
  }
}

fn landing_for(carried: Load, side: Side, along: Int) -> Landing? {
  match carried.from {
    some(slot) => placing.move(design.kitchen, slot, side, along + carried.offset)
    none => placing.drop_or_replace(design.kitchen, carried.product, side, along)
  }
}
