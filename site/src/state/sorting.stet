// Sorting reorders the roster once, so that rows never move while scores are being typed.
import locale
import ../rules/grading
import ../rules/roster
import ./cursor
import ./gradebook

pub table Order | label: Str {
  last_name     | "Sort by last name"
  whole_name    | "Sort by name, as written"
  grade         | "Sort by grade, lowest first"
}

pub fn sort_students(order: Order) {
  gradebook.change(book => match order {
    :last_name => locale.sort_by(edit book.students, it => "{roster.last_name(it.name)} {it.name}")
    :whole_name => locale.sort_by(edit book.students, it => it.name)
    :grade => book.students.sort_by(
      it => grading.report(book.categories, it).percent?.units else Int.max_value()
    )
  })

  // A selected block would now span other students.
  cursor.go_to(cursor.cell)
}
