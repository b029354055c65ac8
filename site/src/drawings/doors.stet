// How far open each door is drawn.
import ../rules/kitchen { Spot }
import ../rules/pieces { Piece }
import ../rules/survey { Survey }

// As `wave` goes from 0 to 1, the cabinets open one after another. The one that's being `tried` is
// also open by `trial`.
pub data Doors { wave: F64 = 0.0, tried: Spot? = none, trial: F64 = 0.0 }

// Returns how far open a front is, and whether it's one that jams.
pub fn Doors.pose(self, survey: Survey, piece: Piece, front: Size) -> (F64, Bool) {
  turn = F64(piece.number - 1) / F64(survey.pieces.size)
  wanted = max(3.0 * @wave - 2.0 * turn, if piece.spot == @tried { @trial } else { 0.0 })
  limit = survey.limit(piece.spot, front)
  (min(eased(wanted.clamp(0.0, 1.0)), limit else 1.0), limit is not none)
}

fn eased(part: F64) -> F64 { part * part * (3.0 - 2.0 * part) }
