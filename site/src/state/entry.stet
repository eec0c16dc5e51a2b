// Typing into a cell, and marking the selected ones.
import extra/data_table/cells { Cell }
import widgets/toasts
import ../rules/book { Place }
import ../rules/marking
import ../rules/marks { Mark }
import ../rules/numbers { short }
import ./cursor
import ./gradebook

pub const how_to_type = "Type a score such as 8.5 or 8.5L, or else M or E."

// Typing a score over late work leaves it late. Editing the cell's own text doesn't, since its L is
// there to keep or delete.
pub data Draft { place: Place, text: Text, is_typed_over: Bool, is_refused: Bool = false }

pub var draft: Draft? = none

// The class in which the draft was begun.
var class_id = 0

// Another tab can remove the cell that's being typed in, or its whole class.
task drop_stranded_draft {
  run while @draft is some(it) and (it.place != cursor.place or @class_id != gradebook.book.id)

  cancel()
}

pub fn type_over(text: Str) {
  place = cursor.place else return
  begin(Draft { place, text, is_typed_over: true })
}

pub fn edit_in_place() {
  place = cursor.place else return
  if @draft is none {
    begin(Draft { place, text: gradebook.book.mark(place).text(), is_typed_over: false })
  }
}

fn begin(new_draft: Draft) {
  cursor.go_to(cursor.cell)
  @draft = new_draft
  @class_id = gradebook.book.id
  Window.focus("entry")
  Window.place_caret("entry", new_draft.text)
}

pub fn set_text(text: Str) {
  if @draft is some(draft) { @draft = Draft { ..draft, text, is_refused: false } }
}

// Saves what has been typed, if anything. Returns false, and leaves it open, if it can't be read.
pub fn keep() -> Bool {
  typed = @draft else return true
  mark = marks.parse(typed.text) else {
    @draft = Draft { ..typed, is_refused: true }
    return false
  }

  @draft = none
  gradebook.change(book => {
    was = book.mark(typed.place)
    book.set_mark(typed.place, if typed.is_typed_over { was.typed_over(mark) } else { mark })
  })

  point_out_extra_credit(typed.place)
  true
}

// It may be a slip, such as 45 for 4.5, and the cursor is about to move on.
fn point_out_extra_credit(place: Place) {
  student = gradebook.book.student(place.student_id) else return
  work = gradebook.book.assignment(place.assignment_id) else return
  mark = student.mark(work.id)
  if mark.extra_credit(work) is not none and mark.points() is some(points) {
    score = "{short(points)} out of {short(work.possible)}"
    toasts.show("{student.name} has {score}, which counts as extra credit.", kind: :warning)
  }
}

// For when the teacher has gone elsewhere, so there's no chance to correct a slip.
pub fn keep_or_discard() {
  if keep() { return }
  if @draft is some(draft) {
    toasts.show("“{draft.text}” wasn't entered. {how_to_type}", kind: :warning)
  }

  cancel()
}

// The field hears that it has lost the focus when the teacher looks at another tab or window too.
// But then it's still the page's focused element, and the typing isn't over.
pub fn lose_focus() {
  has_focus = Window.find("#entry", "id").any(((_, is_focused)) => is_focused)
  if not has_focus { keep_or_discard() }
}

pub fn cancel() { @draft = none }

pub fn mark_selected(mark: Mark) {
  places = selected_places()
  gradebook.change(book => for place in places { book.set_mark(place, mark) })
}

pub fn toggle_late() {
  places = selected_places()
  gradebook.change(book => marking.toggle_late(edit book, places))
}

fn selected_places() -> List<Place> {
  block = cursor.block
  var places = List<Place>()
  for line in block.top..=block.bottom {
    for column in block.left..=block.right {
      places.push(cursor.place_at(Cell { line, column }) else continue)
    }
  }

  places
}
