// Whether the progress reports are showing in place of the grid, and whose.
import ../rules/progress
import ./cursor
import ./gradebook

pub var is_open = false

// It's fixed as the preview opens. If another tab removes this student, the cursor goes on to a
// classmate, whose report mustn't appear in front of a parent.
var selected_id: Int? = none

pub live reports = gradebook.book.students
  .filter(it => it.id == @selected_id)
  .map(it => progress.of(gradebook.book, it))

task close_when_the_class_changes {
  restart on gradebook.book.id

  @is_open = false
}

pub fn open() {
  @selected_id = cursor.student?.id
  @is_open = true
}

pub fn close() {
  @is_open = false
  cursor.focus_grid()
}
