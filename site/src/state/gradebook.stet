// The gradebook that's open, which is saved in the browser.
import storage
import ../rules/book { Book }
import ../rules/grading
import ../rules/sample

live store = storage.slot("gradebook", sample.biology(1))

pub live book = @store.value
pub live assignments = @book.assignments()

// These are in the same order as the students.
pub live reports = @book.students.map(student => grading.report(@book.categories, student))

pub fn change(make_change: pure fn(edit Book)) { @store.change(saved => make_change(edit saved)) }
