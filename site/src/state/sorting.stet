// Sorting reorders the roster once, so that rows never move while scores are being typed.
import unicode
import ../rules/roster
import ./cursor
import ./gradebook

pub table Order | label: Str {
  last_name     | "Sort by last name"
  whole_name    | "Sort by name, as written"
  grade         | "Sort by grade, lowest first"
}

pub fn sort_students(order: Order) {
  gradebook.change(book => match order {
    // The second sort keeps the first one's order among those who share a last name.
    :last_name => {
      book.sort_by_name(name => roster.split(name).rest)
      book.sort_by_name(name => unicode.lower(roster.split(name).last))
    }
    :whole_name => book.sort_by_name(name => name)
    :grade => book.sort_by_grade()
  })

  // The current student may have moved out of view.
  cursor.go_to(cursor.cell)
}
