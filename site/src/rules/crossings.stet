// Pairs that each open well enough, but not both at once. Nearly every corner has some, and no
// filler would cure them, so they're told of and not counted as collisions.
import ./kitchen { Spot }
import ./pieces { Piece }
import ./room { Room }
import ./survey { Survey }
import ./sweep

pub fn find(survey: Survey) -> List<(Spot, Spot)> {
  room = survey.kitchen.room
  var found = List<(Spot, Spot)>()
  for index, first in survey.pieces {
    for second in survey.pieces[index + 1..] {
      if first.side != second.side
          and (blocks(room, first, second) or blocks(room, second, first)) {
        found.push((first.spot, second.spot))
      }
    }
  }

  found
}

// Whether one piece, standing wide open, is in the way of another.
fn blocks(room: Room, standing: Piece, mover: Piece) -> Bool {
  standing.fronts.any(open => {
    panel = sweep.open_panel(open) else return false
    mover.fronts.any(
      front => sweep.hits(front, panel.in_room(room, standing.side).on_wall(room, mover.side))
    )
  })
}
