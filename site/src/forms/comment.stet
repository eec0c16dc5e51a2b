// Writing the comment on a student's report.
import unicode
import ../rules/course { Comment, Student, longest_comment }
import ../state/gradebook
import ./follow { Follow }
import ./form_dialog { FormDialog }

pub view CommentForm(student: Student) {
  live saved: Text = student.comment else ""
  var text = @saved
  live comment = Comment.of(@text)

  fn save() {
    typed = @comment else return
    kept = if unicode.trim(typed).is_empty() { none } else { some(typed) }
    gradebook.change(book => book.set_comment(student.id, kept))
  }

  <FormDialog
    title="Comment for {student.name}"
    accept="Save"
    can_accept={@comment is not none}
    on.accept={save()}
  >
    // It has no maxlength, which would cut the end off a paste without a word.
    <textarea
      aria-label="Comment"
      aria-describedby="comment-size"
      aria-invalid={@comment is none}
      style.min-height="9rem"
      autofocus
      value={edit @text}
    ></textarea>
    <p id="comment-size" class={if @comment is none { "danger" } else { "muted" }}>
      "{@text.char_count()} of {longest_comment} characters"
      if @comment is none { <span role="alert">", which is too long to save"</span> }
    </p>
    <Follow field={edit @text} saved={@saved}/>
  </FormDialog>
}
