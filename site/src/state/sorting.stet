// Sorting reorders the roster once, so that rows never move while scores are being typed.
import ./cursor
import ./gradebook

pub table Order | label: Str {
  last_name     | "Sort by last name"
  whole_name    | "Sort by name, as written"
  grade         | "Sort by grade, lowest first"
}

pub fn sort_students(order: Order) {
  gradebook.change(book => match order {
    :last_name => book.sort_by_last_name()
    :whole_name => book.sort_by_name()
    :grade => book.sort_by_grade()
  })

  // The current student may have moved out of view.
  cursor.go_to(cursor.cell)
}
