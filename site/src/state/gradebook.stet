// The gradebook that's open, which is saved in the browser, and its history.
import storage
import extra/undo { History }
import ../rules/book { Book }
import ../rules/grading
import ../rules/sample

// Undo brings back a whole gradebook, so it mustn't reach past another tab's change.
live store = storage.slot("gradebook", sample.biology(1), on.outside_change: @history.clear())

var history = History<Book>.new(max_steps: 200)

pub live book = @store.value
pub live assignments = @book.assignments()

// These are in the same order as the students.
pub live reports = @book.students.map(student => grading.report(@book.categories, student))

pub live can_undo = @history.can_undo()
pub live can_redo = @history.can_redo()

// Makes and saves a change, as one step for Undo.
pub fn change(make_change: fn(edit Book)) {
  @store.read_again()
  var changed = copy @book
  @history.change(edit changed, make_change)
  save(changed)
}

pub fn take_back() {
  @store.read_again()
  var earlier = copy @book
  if @history.undo(edit earlier) { save(earlier) }
}

pub fn redo() {
  @store.read_again()
  var later = copy @book
  if @history.redo(edit later) { save(later) }
}

fn save(version: Book) { @store.set(version) }
