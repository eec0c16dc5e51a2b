// Changes to many cells at once, which mustn't lose a mark in passing.
import ./book { Book, Place, has_cell }
import ./marks { Mark }

pub fn paste(edit book: Book, pasted: Map<Place, Mark>) {
  // A blank changes nothing, and any other mark does just what typing it would.
  claim every place: Place {
    if has_cell(old book, place) {
      was = (old book).mark(place)
      book.mark(place) == match pasted.get(place) {
        none | some(:ungraded) => was
        some(mark) => was.typed_over(mark)
      }
    }
  }

  for place, mark in pasted {
    if mark is not :ungraded { book.set_mark(place, book.mark(place).typed_over(mark)) }
  }
}
