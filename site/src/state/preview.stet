// Whether the progress reports are showing in place of the grid, and whose.
import ../rules/book { Book }
import ../rules/letters { Letter }
import ../rules/progress { Group, Progress }
import ./cursor
import ./gradebook

pub table Choice | label: Str {
  selected       | "The selected student"
  everyone       | "Everyone"
  missing        | "Those with missing work"
  below          | "Those below a letter"
}

pub var is_open = false
pub var choice = Choice.selected
var chosen_letter: Text = "C"
pub live letter: Letter? = progress.letter_for(gradebook.book.scale, @chosen_letter)

// It's fixed as the preview opens. If another tab removes this student, the cursor goes on to a
// classmate, whose report mustn't appear in front of a parent.
var selected_id: Int? = none

live group: Group? = match @choice {
  :selected => @selected_id.map(id => Group.only(id))
  :everyone => :everyone
  :missing => :with_missing_work
  :below => @letter.map(it => Group.below(it))
}

pub live reports: List<Progress> = if @group is some(it) {
  progress.reports(gradebook.book, it)
} else {
  []
}

task close_when_the_class_changes {
  restart on gradebook.book.id

  @is_open = false
}

pub fn open() {
  @selected_id = cursor.student?.id
  @choice = :selected
  @is_open = true
}

pub fn choose(chosen: Choice) { @choice = chosen }

pub fn choose_letter(name: Str) { @chosen_letter = name }

// While it's open, Undo and Redo may change only a comment that it shows, and never a mark.
pub fn allows_step_to(version: Book) -> Bool {
  if not @is_open { return true }
  student = version.first_changed_comment(gradebook.book) else return false
  @reports.any(it => it.student.id == student.id)
}

pub fn close() {
  @is_open = false
  cursor.focus_grid()
}
