import widgets/dialog
import ../rules/book { Book }
import ../state/gradebook

pub data Loss { marks: Size = 0, has_comment: Bool = false }

// Whether a deletion may go ahead, which takes a yes if any marks or a comment would go with it. A
// yes doesn't cover what another tab adds while the question is open, or another class.
//
// Call it from a form's task. An action would outlive the form, and leave its question behind.
pub fn may_lose_marks(title: Str, accept: Str, loss_in: fn(Book) -> Loss) -> Bool {
  class_id = gradebook.book.id
  var agreed = Loss {}
  loop {
    book = gradebook.latest()
    if book.id != class_id { return false }
    loss = loss_in(book)
    if agreed.covers(loss) { return true }
    detail = "{loss.text()} will go too."
    is_sure = await dialog.confirm(title, detail: detail, accept: accept, is_destructive: true)
    if not is_sure { return false }
    agreed = loss
  }
}

fn Loss.covers(self, other: Loss) -> Bool {
  other.marks <= @marks and (@has_comment or not other.has_comment)
}

fn Loss.text(self) -> Text {
  if @marks == 0 { return "Your comment" }
  counted = @marks.with_noun("mark", "marks")
  if @has_comment { "{counted} and your comment" } else { counted }
}
