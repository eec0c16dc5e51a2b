// Which dialog is open. One that edits something has that as it was when the dialog opened.
import ../rules/course { Assignment, Student }
import ./cursor
import ./gradebook

pub type Dialog =
  | add_students
  | edit_student(Student)
  | add_assignment
  | edit_assignment(Assignment)
  | categories
  | scale
  | new_class
  | edit_class
  | files
  | find
  | help

pub var current: Dialog? = none

// If another tab deletes this class, a form mustn't be saved to the one that takes its place.
task close_when_the_class_changes {
  restart on gradebook.book.id

  @current = none
}

pub fn open(dialog: Dialog) { @current = dialog }

// The keys go back to the grid, so the teacher can carry on typing.
pub fn close() {
  @current = none
  cursor.focus_grid()
}
