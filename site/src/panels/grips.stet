// The clear rectangles over a drawing, by which its cabinets are picked.
import ../drawings/shapes { Area }
import ../rules/pieces { Piece }
import ../rules/space { Extent }
import ../state/arranging
import ../state/carrying
import ../state/design
import ../state/viewing

pub view Grips() {
  for i, piece in carrying.shown.pieces if piece.spot == carrying.highlighted key i {
    (across, down) = outline(piece) else continue
    <Area class="selection" across={across} down={down}/>
  }

  // These stay put during a drag, since a finger's events stop if its element is removed.
  for i, piece in design.surveyed.pieces key i {
    (across, down) = outline(piece) else continue
    <Area
      class="grip"
      id={if piece.is_main() { arranging.grip_id(piece.spot) } else { none }}
      across={across}
      down={down}
      role="button"
      tabindex="0"
      aria-label="{piece.number} {piece.product.code()}, {piece.product.kind.label}"
      aria-pressed={piece.spot == design.selected}
      on.pointerdown={carrying.press_placed(piece.spot, event)}
      on.click={design.select(piece.spot)}
      on.keydown.enter={design.select(piece.spot)}
      on.keydown.space.prevent={design.select(piece.spot)}
    />
  }
}

// Returns where a piece is on the drawing that's on the stage, if it's on it at all.
fn outline(piece: Piece) -> (Extent, Extent)? {
  if viewing.current is :wall(side) {
    return if piece.side == side { (piece.body.x, piece.body.z.short_of(0)) } else { none }
  }

  body = piece.body.in_room(design.kitchen.room, piece.side)
  if piece.tier() == viewing.tier { (body.x, body.y) } else { none }
}

// Follows the pointer during a drag, and says what a drop would do.
pub view Carried() {
  code = (carrying.load else return).product.code()

  <div
    class="carried"
    class.refused={carrying.is_refused}
    style.left="{carrying.pointer.x}px"
    style.top="{carrying.pointer.y}px"
  >
    if carrying.is_refused {
      "{code}: no room here"
    } else if carrying.landing?.replaced is some(replaced) {
      "{code} replaces {replaced.code()}"
    } else {
      {code}
    }
  </div>
}
