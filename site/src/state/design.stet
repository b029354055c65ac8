// The kitchen that's being planned, which is kept in the browser.
import storage
import extra/undo
import widgets/dialog
import widgets/toasts
import ../rules/kitchen { Kitchen, Spot, Style }
import ../rules/placing
import ../rules/room { Room, Side, Wall, WallLength }
import ../rules/samples
import ../rules/saved
import ../rules/survey { Survey }

var history = undo.History<Kitchen>.new(max_steps: 200)

live stored = storage.slot(
  "kitchen",
  samples.family_u(),
  from_text: saved.read,
  on.outside_change: forget_history(),
)

pub var selected: Spot? = none

pub live kitchen = @stored.value
pub live surveyed = Survey(@kitchen)
pub live can_undo = @history.can_undo()
pub live can_redo = @history.can_redo()

task report_damage {
  if @stored.is_unreadable {
    toasts.show(
      "Your saved kitchen couldn't be read, so this is a sample.",
      kind: :error,
      duration: 0s,
    )
  }
}

// Every change comes through here, as one step to undo.
pub fn change_to(next: Kitchen) {
  if next == @kitchen { return }
  @history.record(@kitchen)
  @stored.set(next)
}

// Undo doesn't outlast the page, so this asks before it replaces anyone's work. Returns false if
// they'd rather keep it.
pub fn start_from(other: Kitchen) -> Bool {
  if other != @kitchen and not samples.is_untouched(@kitchen) {
    agrees = await dialog.confirm(
      "Replace your kitchen?",
      detail: "Undo can bring it back only while this page stays open. To keep it, choose Save to a file first.",
      accept: "Replace it",
      decline: "Keep it",
      is_destructive: true,
    )
    if not agrees { return false }
  }

  change_to(other)
  @selected = none
  true
}

pub fn select(spot: Spot?) { @selected = spot }

pub fn step_back() {
  var current = copy @kitchen
  if @history.undo(edit current) { return_to(current) }
}

pub fn step_forward() {
  var current = copy @kitchen
  if @history.redo(edit current) { return_to(current) }
}

// A selection is a place in a row, where an earlier kitchen may have had something else.
fn return_to(earlier: Kitchen) {
  @stored.set(earlier)
  @selected = none
}

// Undo mustn't erase what another tab has done.
fn forget_history() {
  @history.clear()
  @selected = none
}

pub fn restyle(style: Style) {
  var next = copy @kitchen
  next.style = style
  change_to(next)
}

pub fn remeasure(make_change: fn(edit Room)) {
  var room = copy @kitchen.room
  make_change(edit room)
  next = placing.refit(@kitchen, room)
  lost = @kitchen.unit_count() - next.unit_count()
  change_to(next)
  if @selected is some(spot) and next.product(spot) is none { @selected = none }
  if lost > 0 {
    warn_of_loss("Took out {lost.with_noun("piece", "pieces")} that no longer fit.")
  }
}

pub fn resize_wall(side: Side, length: WallLength) {
  as_measured = Wall { ..@kitchen.room.wall(side), length }
  remeasure(it => it.wall(side).resize(length))
  if @kitchen.room.wall(side) != as_measured {
    warn_of_loss("Moved what was measured past the new end of the wall.")
  }
}

fn warn_of_loss(sentence: Str) {
  toasts.show("{sentence} You can undo this.", kind: :warning, duration: 8s)
}
