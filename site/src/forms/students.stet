// Adding, renaming and removing students.
import ../rules/course { Student }
import ../rules/roster
import ../state/cursor
import ../state/gradebook
import ./delete_button { DeleteButton }
import ./follow { Follow }
import ./form_dialog { FormDialog }

pub view AddStudents() {
  var text = ""
  live names = roster.read_names(@text)

  fn add() {
    first_new = gradebook.book.students.size
    gradebook.change(book => for name in @names { book.add_student(name) })
    cursor.go_to_student(gradebook.book.students[first_new].id)
  }

  <FormDialog
    title="Add students"
    accept="Add {@names.size.with_noun("student", "students")}"
    can_accept={not @names.is_empty()}
    on.accept={add()}
  >
    <label>
      "Names"
      <textarea rows="7" style.min-height="9rem" autofocus value={edit @text}></textarea>
      <small>"Put one on each line. You can paste a whole roster."</small>
    </label>
  </FormDialog>
}

pub view EditStudent(student: Student) {
  var name = student.name

  <FormDialog
    title="Edit student"
    accept="Save"
    can_accept={not @name.is_blank()}
    on.accept={gradebook.change(book => book.rename_student(student.id, @name.trim()))}
  >
    view extra() { <DeleteButton subject={:student(copy student)}/> }
    <label>"Name" <input autofocus autocomplete="off" value={edit @name}/></label>
    <Follow field={edit @name} saved={student.name}/>
  </FormDialog>
}
