// All of a teacher's classes. There's always at least one.
import json { Json }
import ./book { Book }
import ./course { Category }

pub type Shelf { pub readonly books: List<Book>, next_id: Int } where books.size > 0
  claim every it in @books { it.id < @next_id }
  // allow(slow-guard): a teacher has only a few classes.
  claim every i, one in @books {
    every j, other in @books { i == j or one.id != other.id }
  }

pub Shelf is Json

pub fn Shelf.new(first: Book) -> Shelf { Shelf { books: [first], next_id: first.id + 1 } }

// The class with this id, or the first if that one has been deleted.
pub fn Shelf.book_or_first(self, id: Int) -> Book {
  claim @books.has(result)
  claim every it in @books {
    if it.id == id { identical(result, it) }
  }

  @books.first_where(it => it.id == id) else @books[0]
}

pub fn Shelf.replace(edit self, version: Book) {
  claim identical(@books, (old @books).map(it => if it.id == version.id { version } else { it }))

  if @books.find_where(it => it.id == version.id) is some(at) { @books[at] = version }
}

// The class is given a new id, which is returned.
pub fn Shelf.add(edit self, added: Book) -> ignorable Int {
  claim identical(@books, old @books + [added.with_id(result)])

  id = @next_id
  @books.push(added.with_id(id))
  @next_id += 1
  id
}

pub fn Shelf.remove(edit self, id: Int) {
  spec others = (old @books).filter(it => it.id != id)
  claim if others.is_empty() {
    @books.size == 1 and @books[0].id != id
  } else {
    identical(@books, others)
  }

  if @books.all(it => it.id == id) { @add(empty_class("My class")) }
  @books = @books.filter(it => it.id != id)
}

// It begins with some usual categories, so that an assignment has somewhere to go.
pub fn empty_class(name: Str) -> Book {
  var made = Book(0, name)
  made.add_category(Category { id: 0, name: "Homework", weight: 30, drops: 1 })
  made.add_category(Category { id: 0, name: "Quizzes", weight: 30, drops: 1 })
  made.add_category(Category { id: 0, name: "Tests", weight: 40 })
  made
}
