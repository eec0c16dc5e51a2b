// What the toolbar and the shortcuts do.
import widgets/shortcuts { Command }
import widgets/toasts
import ./cursor
import ./dialogs { Dialog }
import ./gradebook
import ./preview
import ./sorting { Order }

pub type Action =
  | undo
  | redo
  | sort(Order)
  | open(Dialog)
  | preview_reports
  | open_class(Int)
  | go_to_student(Int)
  | go_to_assignment(Int)

pub const all: List<Command<Action>> = [
  Command { id: :undo, label: "Undo", keys: "mod+z" },
  Command { id: :redo, label: "Redo", keys: "mod+shift+z" },
  Command { id: :open(:find), label: "Find a student or assignment", keys: "/" },
  Command { id: :open(:help), label: "Help", keys: "?" },
]

pub live findable: List<Command<Action>> = gradebook.book.students.map(it => Command {
  id: Action.go_to_student(it.id),
  label: it.name,
})
  + gradebook.assignments.map(it => Command { id: Action.go_to_assignment(it.id), label: it.name })
  + editors()

fn editors() -> List<Command<Action>> {
  var found: List<Command<Action>> = [
    Command { id: :open(:add_assignment), label: "Add assignment…" },
    Command { id: :open(:add_students), label: "Add students…" },
    Command { id: :open(:categories), label: "Weights and drops…" },
    Command { id: :preview_reports, label: "Progress reports…" },
  ]
  if cursor.work is some(work) {
    found.push(Command { id: :open(:edit_assignment(work.id)), label: "Edit this assignment…" })
  }

  if cursor.student is some(student) {
    found.push(Command { id: :open(:edit_student(student.id)), label: "Edit this student…" })
  }

  found
}

pub fn run(chosen: Action) {
  match chosen {
    :undo => show_change(() => gradebook.take_back(preview.allows_step_to))
    :redo => show_change(() => gradebook.redo(preview.allows_step_to))
    :sort(order) => sorting.sort_students(order)
    :open_class(id) => gradebook.open_class(id)
    :go_to_student(id) => cursor.go_to_student(id)
    :go_to_assignment(id) => cursor.go_to_assignment(id)
    :open(dialog) => return dialogs.open(dialog)
    :preview_reports => return preview.open()
  }

  cursor.focus_grid()
}

// Takes the cursor to the mark that a step changes, which may be out of view. A comment isn't in
// the grid, so a change to one gets a message.
fn show_change(step: fn()) {
  before = copy gradebook.book
  step()
  if gradebook.book.first_difference(before) is some(place) { cursor.go_to_place(place) }
  if not preview.is_open and gradebook.book.first_changed_comment(before) is some(student) {
    done = if student.comment is none { "Took away" } else { "Brought back" }
    toasts.show("{done} a comment for {student.name}.")
  }
}
