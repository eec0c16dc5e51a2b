import ../state/dialogs
import ../state/gradebook
import ../views/help { Help }
import ./assignment { AssignmentForm }
import ./categories { CategoriesForm }
import ./class { EditClass, NewClass }
import ./comment { CommentForm }
import ./files { FilesDialog }
import ./find { Find }
import ./scale { ScaleForm }
import ./students { AddStudents, EditStudent }

pub view OpenDialog() {
  dialog = dialogs.current else return

  match dialog {
    :add_students => <AddStudents/>
    :edit_student(id) => if gradebook.book.student(id) is some(student) {
      <EditStudent key={id} student={student}/>
    }
    :comment(id) => if gradebook.book.student(id) is some(student) {
      <CommentForm key={id} student={student}/>
    }
    :add_assignment => <AssignmentForm key="new" existing={none}/>
    :edit_assignment(id) => if gradebook.book.assignment(id) is some(work) {
      <AssignmentForm key={id} existing={work}/>
    }
    :categories => <CategoriesForm/>
    :scale => <ScaleForm/>
    :new_class => <NewClass/>
    :edit_class => <EditClass/>
    :files => <FilesDialog/>
    :find => <Find/>
    :help => <Help/>
  }
}
