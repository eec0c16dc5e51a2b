// Which dialog is open. One that edits something has only its id, since a copy could go stale.
import ./cursor
import ./gradebook

pub type Dialog =
  | add_students
  | edit_student(id: Int)
  | comment(student_id: Int)
  | add_assignment
  | edit_assignment(id: Int)
  | categories
  | scale
  | new_class
  | edit_class
  | files
  | find
  | help

pub var current: Dialog? = none

// If another tab deletes this class, a form mustn't be saved to the one that takes its place.
task close_when_the_class_changes {
  restart on gradebook.book.id

  @current = none
}

task close_when_its_subject_is_deleted {
  run while match @current {
    some(:edit_student(id)) | some(:comment(id)) => gradebook.book.student(id) is none
    some(:edit_assignment(id)) => gradebook.book.assignment(id) is none
    else => false
  }

  close()
}

pub fn open(dialog: Dialog) { @current = dialog }

// The keys go back to the grid, so the teacher can carry on typing.
pub fn close() {
  @current = none
  cursor.focus_grid()
}
