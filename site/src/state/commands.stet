// The keyboard's shortcuts.
import widgets/shortcuts { Command }
import ../rules/catalog { Hand }
import ../rules/inches { inch }
import ./arranging
import ./carrying
import ./design
import ./door_animation
import ./viewing

// What someone asks for by pressing a key.
pub type Intent = nudge(Int) | swap(Hand) | remove | let_go | toggle_doors | undo | redo | help

// These only work while the focus is in the drawing, since tabs, menus and sliders need the arrows
// too.
pub const in_drawing: List<Command<Intent>> = [
  Command { id: :nudge(-inch), label: "Push left an inch", keys: "left" },
  Command { id: :nudge(inch), label: "Push right an inch", keys: "right" },
  Command { id: :nudge(-1), label: "Push left an eighth", keys: "shift+left" },
  Command { id: :nudge(1), label: "Push right an eighth", keys: "shift+right" },
  Command { id: :swap(:left), label: "Swap with the left neighbor", keys: "[" },
  Command { id: :swap(:right), label: "Swap with the right neighbor", keys: "]" },
]

const anywhere: List<Command<Intent>> = [
  Command { id: :remove, label: "Remove the selected piece", keys: "delete" },
  Command { id: :let_go, label: "Cancel a drag, or deselect", keys: "escape" },
  Command { id: :toggle_doors, label: "Open or shut every door", keys: "o" },
  Command { id: :undo, label: "Undo", keys: "mod+z" },
  Command { id: :redo, label: "Redo", keys: "mod+shift+z" },
  Command { id: :help, label: "Show this help", keys: "?" },
]

pub const listed = in_drawing + anywhere

// The key that a Mac labels Delete is Backspace.
pub const on_page = anywhere + [Command { id: Intent.remove, label: "Remove", keys: "backspace" }]

var listener = shortcuts.Listener()

pub fn press(event: KeyEvent, commands: [Command<Intent>]) {
  intent = @listener.press(event, commands) else return
  match intent {
    :nudge(distance) => arranging.nudge(distance)
    :swap(toward) => {
      arranging.swap(toward)
      arranging.focus_selected()
    }
    :remove => if not viewing.is_ordering { arranging.remove() }
    :let_go => if carrying.load is none { design.select(none) } else { carrying.cancel() }
    :toggle_doors => door_animation.toggle()
    :undo => design.step_back()
    :redo => design.step_forward()
    :help => viewing.set_help(true)
  }
}
