// Changes to many cells at once, which mustn't lose a mark in passing.
import ./book { Book, Place, has_cell }
import ./marks { Mark }

pub fn paste(edit book: Book, pasted: Map<Place, Mark>) {
  // A blank changes nothing, and any other mark does just what typing it would.
  claim every place: Place {
    if has_cell(old book, place) {
      was = (old book).mark(place)
      book.mark(place) == match pasted.get(place) {
        none | some(:ungraded) => was
        some(mark) => was.typed_over(mark)
      }
    }
  }

  for place, mark in pasted {
    if mark is not :ungraded { book.set_mark(place, book.mark(place).typed_over(mark)) }
  }
}

// Makes the selected work late, or on time if it's all late already.
pub fn toggle_late(edit book: Book, selected: [Place]) {
  // No score's points change. In a block, nor does missing or excused work.
  claim every place: Place {
    if has_cell(old book, place) {
      (was, now) = ((old book).mark(place), book.mark(place))
      now.points() == was.points()
        and if selected.size > 1 and was is :missing | :excused { now == was }
    }
  }

  // The other selected cells all go the same way, and no more change.
  spec were_all_late = every place in selected {
    is_passed_over((old book).mark(place), selected.size) or (old book).mark(place) is :late(_)
  }

  claim every place: Place {
    if has_cell(old book, place) {
      was = (old book).mark(place)
      is_marked = selected.has(place) and not is_passed_over(was, selected.size)
      book.mark(place) == if is_marked { was.with_lateness(not were_all_late) } else { was }
    }
  }

  places = selected.filter(it => selected.size == 1 or book.mark(it) is not :missing | :excused)
  is_late = not places.all(place => book.mark(place) is :late(_))
  for at, place in places {
    invariant every it: Place {
      if has_cell(old book, it) {
        was = (old book).mark(it)
        has_cell(book, it)
          and book.mark(it) == if places[..at].has(it) { was.with_lateness(is_late) } else { was }
      }
    }

    book.set_mark(place, book.mark(place).with_lateness(is_late))
  }
}

spec fn is_passed_over(mark: Mark, cells_selected: Int) -> Bool {
  cells_selected > 1 and mark is :missing | :excused
}
