// Which dialog is open. One that edits something has that as it was when the dialog opened.
import ../rules/course { Assignment, Student }

pub type Dialog =
  | add_students
  | edit_student(Student)
  | add_assignment
  | edit_assignment(Assignment)
  | categories
  | scale

pub var current: Dialog? = none

pub fn open(dialog: Dialog) { @current = dialog }

// The keys go back to the grid, so the teacher can carry on typing.
pub fn close() {
  @current = none
  Window.focus("sheet")
}
