import widgets/dialog
import ../rules/book { Book }
import ../state/gradebook

// Whether a deletion may go ahead, which takes a yes if any marks would go with it. A yes doesn't
// cover marks that another tab adds while the question is open, or another class.
//
// Call it from a form's task. An action would outlive the form, and leave its question behind.
pub fn may_lose_marks(title: Str, accept: Str, count_marks: fn(Book) -> Size) -> Bool {
  class_id = gradebook.book.id
  var agreed = 0
  loop {
    book = gradebook.latest()
    if book.id != class_id { return false }
    count = count_marks(book)
    if count <= agreed { return true }
    detail = "{count.with_noun("mark", "marks")} will go too."
    is_sure = await dialog.confirm(title, detail: detail, accept: accept, is_destructive: true)
    if not is_sure { return false }
    agreed = count
  }
}
