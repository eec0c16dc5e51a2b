// What the toolbar and the shortcuts do.
import widgets/shortcuts { Command }
import ./cursor
import ./dialogs { Dialog }
import ./gradebook
import ./sorting { Order }

pub type Action = undo | redo | sort(Order) | open(Dialog) | open_class(Int)

pub const all: List<Command<Action>> = [
  Command { id: :undo, label: "Undo", keys: "mod+z" },
  Command { id: :redo, label: "Redo", keys: "mod+shift+z" },
]

pub fn run(chosen: Action) {
  match chosen {
    :undo => show_change(() => gradebook.take_back())
    :redo => show_change(() => gradebook.redo())
    :sort(order) => sorting.sort_students(order)
    :open_class(id) => gradebook.open_class(id)
    :open(dialog) => return dialogs.open(dialog)
  }

  Window.focus("sheet")
}

// Takes the cursor to the mark that a step changes, which may be out of view.
fn show_change(step: fn()) {
  before = copy gradebook.book
  step()
  if gradebook.book.first_difference(before) is some(place) { cursor.go_to_place(place) }
}
