// Copies cells to a spreadsheet, and pastes them from one.
import extra/data_table/cells { Cell, Pasted }
import extra/data_table/clipboard_text
import widgets/toasts
import ../rules/book { Book, Place }
import ../rules/marking
import ../rules/marks { Mark }
import ./cursor
import ./gradebook

type Refusal = does_not_fit | not_a_mark(Text)

pub action copy_selected() {
  queue if running

  block = cursor.block
  columns = gradebook.assignments[block.left..=block.right]
  rows = gradebook.book.students[block.top..=block.bottom].map(
    student => columns.map(work => student.mark(work.id).text())
  )
  if not await Clipboard.write(clipboard_text.write(rows)) {
    toasts.show("This browser wouldn't copy them.", kind: :warning)
  }
}

// Pastes all of the cells or none, since a few that were left out would be hard to notice.
pub fn paste(text: Str) {
  changes = changes_for(text) catch refusal {
    reason = match refusal {
      :does_not_fit => "it would run past the last student or assignment"
      :not_a_mark(entry) => "“{entry.first_bytes(40)}” isn't a score"
    }

    toasts.show("Nothing was pasted, because {reason}.", kind: :warning)
    return
  }

  if changes.is_empty() { return }
  gradebook.change(book => marking.paste(edit book, changes))
  toasts.show(describe(changes, gradebook.book))
}

fn describe(pasted: Map<Place, Mark>, after: Book) -> Text {
  entered = pasted.count((_, mark) => mark is not :ungraded).with_noun("cell", "cells")
  still_late = pasted.count((place, mark) => mark is :scored(_) and after.mark(place) is :late(_))
  if still_late == 0 {
    "Pasted {entered}."
  } else {
    "Pasted {entered}, and {still_late} stayed late."
  }
}

fn changes_for(text: Str) -> Map<Place, Mark> {
  var changes = Map<Place, Mark>()
  if text.is_empty() or cursor.place is none { return changes }
  for row in lay_over_grid(text) else fail Refusal.does_not_fit {
    for offset, entry in row.texts {
      cell = Cell { line: row.row, column: cursor.block.left + offset }
      place = cursor.place_at(cell) else panic("a paste that fits is within the grid")
      changes[place] = marks.parse(entry) else fail Refusal.not_a_mark(entry)
    }
  }

  changes
}

fn lay_over_grid(text: Str) -> List<Pasted>? {
  block = cursor.block
  lines: List<Size> = List.filled_by(gradebook.book.students.size - block.top, at => block.top + at)
  room = gradebook.assignments.size - block.left
  (height, width) = (block.bottom - block.top + 1, block.right - block.left + 1)
  cells.paste(clipboard_text.read(text), lines, room, height, width)
}
