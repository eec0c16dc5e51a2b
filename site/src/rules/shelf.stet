// All of a teacher's classes. There's always at least one.
import json { Json }
import ./book { Book }
import ./course { Category }

pub data Shelf { books: List<Book>, next_id: Int } where books.size > 0
pub Shelf is Json

pub fn Shelf.new(first: Book) -> Shelf { Shelf { books: [first], next_id: first.id + 1 } }

// The class with this id, or the first if that one has been deleted.
pub fn Shelf.book_or_first(self, id: Int) -> Book {
  @books.first_where(it => it.id == id) else @books[0]
}

pub fn Shelf.replace(edit self, version: Book) {
  if @books.find_where(it => it.id == version.id) is some(at) { @books[at] = version }
}

// The class is given a new id, which is returned.
pub fn Shelf.add(edit self, added: Book) -> ignorable Int {
  id = @next_id
  @books.push(added.with_id(id))
  @next_id += 1
  id
}

pub fn Shelf.remove(edit self, id: Int) {
  if @books.all(it => it.id == id) { @add(empty_class("My class")) }
  @books = @books.filter(it => it.id != id)
}

// It begins with some usual categories, so that an assignment has somewhere to go.
pub fn empty_class(name: Str) -> Book {
  var made = Book(0, name)
  made.add_category(Category { id: 0, name: "Homework", weight: 30, drops: 1 })
  made.add_category(Category { id: 0, name: "Quizzes", weight: 30, drops: 1 })
  made.add_category(Category { id: 0, name: "Tests", weight: 40 })
  made
}
