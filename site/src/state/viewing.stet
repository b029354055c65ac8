// Which drawing is on the stage.
import storage
import ../drawings/frame { Lettering }
import ../rules/catalog { Tier }
import ../rules/room { Side }
import ../rules/ruler { Ruler }
import ./design

pub type View = plan | wall(Side) | perspective

var chosen = View.plan

// This is the row that the plan shows in full.
pub var tier = Tier.base

// This is how far round the room the 3D view has been walked, in degrees.
pub var turn = 0

// The order sheet takes the place of the whole workspace.
pub var is_ordering = false

// The order sheet's units are kept apart from the kitchen, so they're in no file and can't be
// undone.
live stored_units = storage.slot("units", Ruler.inches)
pub live units = @stored_units.value

pub var shows_help = false

// The stage's drawing can't be zoomed, so on a phone it has larger figures.
pub var lettering = Lettering.normal

task suit_screen {
  loop {
    @lettering = if Window.matches_media("(width < 36rem)") { :large } else { :normal }
    await Window.wait_for(["resize"])
  }
}

pub live views: List<View> =
  [View.plan] + design.kitchen.room.shape.sides.map(side => View.wall(side)) + [View.perspective]

// The wall that was chosen may have gone with a change of shape.
pub live current = if @views.has(@chosen) { @chosen } else { View.plan }

pub fn show(view: View) { @chosen = view }

// Changes as little as it takes for a row to be seen.
pub fn reveal_row(side: Side, wanted: Tier) {
  @tier = wanted
  if @current is :wall(_) { @chosen = :wall(side) }
}

pub fn set_ordering(is_wanted: Bool) { @is_ordering = is_wanted }

pub fn set_units(wanted: Ruler) { @stored_units.set(wanted) }

pub fn set_help(is_wanted: Bool) { @shows_help = is_wanted }

pub fn turn_to(degrees: Int) { @turn = degrees }

pub fn show_tier(wanted: Tier) { @tier = wanted }
