// The button in a form that deletes its student or assignment, and the question that it asks first.
import widgets/dialog
import widgets/toasts
import ../rules/book { Book }
import ../rules/course { Assignment, Student }
import ../state/dialogs
import ../state/gradebook

pub type Subject = student(Student) | assignment(Assignment)

// `label` is on the form's button, and `accept` is on the question's.
data Words { label: Text, name: Text, accept: Text }

// What would go with the subject.
data Loss { marks: Size = 0, has_comment: Bool = false }

pub view DeleteButton(subject: Subject) {
  var is_deleting = false

  // An action would outlive the form, and leave its question behind.
  task delete {
    run while @is_deleting

    asked = subject.words()
    is_sure = await may_delete(subject)
    @is_deleting = false
    if not is_sure { return }
    match subject {
      :student(student) => {
        gradebook.change(book => book.remove_student(student.id))
        toasts.show("Removed {student.name}. Undo brings them back.")
      }
      :assignment(work) => {
        gradebook.change(book => book.remove_assignment(work.id))
        toasts.show("Deleted {asked.name}. Undo brings it back.")
      }
    }

    dialogs.close()
  }

  <button type="button" class="ghost danger" on.click={@is_deleting = true}>
    {subject.words().label}
  </button>
}

// Whether a deletion may go ahead, which takes a yes if any marks or a comment would go with it. A
// yes doesn't cover what another tab adds while the question is open, or another class.
pub fn may_delete(subject: Subject) -> Bool {
  words = subject.words()
  class_id = gradebook.book.id
  var agreed = Loss {}
  loop {
    book = gradebook.latest()
    if book.id != class_id { return false }
    loss = subject.loss_in(book)
    if agreed.covers(loss) { return true }
    is_sure = await dialog.confirm(
      "{words.label} {words.name}?",
      detail: "{loss.text()} will go too.",
      accept: words.accept,
      is_destructive: true,
    )
    if not is_sure { return false }
    agreed = loss
  }
}

fn Subject.words(self) -> Words {
  match self {
    :student(student) => Words { label: "Remove", name: student.name, accept: "Remove student" }
    :assignment(work) => Words { label: "Delete", name: work.name, accept: "Delete assignment" }
  }
}

fn Subject.loss_in(self, book: Book) -> Loss {
  match self {
    :student(student) => Loss {
      marks: book.marks_in_row(student.id),
      has_comment: book.student(student.id)?.comment is not none,
    }
    :assignment(work) => Loss { marks: book.marks_in_column(work.id) }
  }
}

fn Loss.covers(self, other: Loss) -> Bool {
  other.marks <= @marks and (@has_comment or not other.has_comment)
}

fn Loss.text(self) -> Text {
  if @marks == 0 { return "Your comment" }
  counted = @marks.with_noun("mark", "marks")
  if @has_comment { "{counted} and your comment" } else { counted }
}
