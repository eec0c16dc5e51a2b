import ../state/dialogs
import ./students { AddStudents, EditStudent }

pub view OpenDialog() {
  dialog = dialogs.current else return

  match dialog {
    :add_students => <AddStudents/>
    :edit_student(student) => <EditStudent key={student.id} student={student}/>
  }
}
