// The classes that are saved in the browser, the one that's open, and its history.
import storage
import extra/undo { History }
import ../rules/book { Book }
import ../rules/grading
import ../rules/sample
import ../rules/shelf { Shelf }

pub const storage_key = "gradebook"

// Undo brings back a whole gradebook, so it mustn't reach past another tab's change.
live store =
  storage.slot(storage_key, Shelf(sample.biology(1)), on.outside_change: @history.clear())

var history = History<Book>.new(max_steps: 200)

// Each tab has its own open class, and starts with the one that was last chosen in any of them.
var open_id = Storage.get(:local, "open-class")?.to_int() else 0

pub live is_unreadable = @store.is_unreadable
pub live is_unsaved = @store.has_failed
pub live classes = @store.value.books
pub live book = @store.value.book_or_first(@open_id)
pub live assignments = @book.assignments()

// These are in the same order as the students.
pub live reports = @book.students.map(student => grading.report(@book.categories, student))

pub live can_undo = @history.can_undo()
pub live can_redo = @history.can_redo()

// The open class, with any change from another tab that this one hasn't heard of yet.
pub fn latest() -> Book {
  @store.read_again()
  @book
}

// What's stored in place of the classes, if it can't be read.
pub fn unreadable_text() -> Text? {
  @store.read_again()
  if @is_unreadable { Storage.get(:local, storage_key) } else { none }
}

// Makes and saves a change, as one step for Undo.
pub fn change(make_change: fn(edit Book)) {
  @store.read_again()
  var changed = copy @book
  @history.change(edit changed, make_change)
  save(changed)
}

// These two leave the step where it is, unless the class that it would give is allowed.
pub fn take_back(is_allowed: fn(Book) -> Bool) {
  @store.read_again()
  var earlier = copy @book
  if not @history.undo(edit earlier) { return }
  if is_allowed(earlier) { save(earlier) } else { @history.redo(edit earlier) }
}

pub fn redo(is_allowed: fn(Book) -> Bool) {
  @store.read_again()
  var later = copy @book
  if not @history.redo(edit later) { return }
  if is_allowed(later) { save(later) } else { @history.undo(edit later) }
}

fn save(version: Book) {
  if version != @book { @store.change(saved => saved.replace(version)) }
}

pub fn open_class(id: Int) {
  if id != @book.id { @history.clear() }
  @open_id = id
  _ = Storage.set(:local, "open-class", "{id}")
}

pub fn add_class(added: Book) { open_class(@store.change(saved => saved.add(added))) }

pub fn remove_class(id: Int) {
  @store.change(saved => saved.remove(id))
  @history.clear()
}
