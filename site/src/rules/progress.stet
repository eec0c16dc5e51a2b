// Who gets a progress report, and what goes into it.
import ./book { Book }
import ./course { Category, Student }
import ./grading { Report }
import ./letters { Letter, Scale }
import ./missing_work

pub type Group = only(student_id: Int) | everyone | with_missing_work | below(Letter)

// A report is drawn from this and the date alone, so it has nothing of any other student's.
pub data Progress {
  class_name: Text,
  categories: List<Category>,
  scale: Scale,
  student: Student,
  grades: Report,
}

// They're in the grid's order.
pub fn reports(book: Book, group: Group) -> List<Progress> {
  book.students.filter(it => group.includes(book.categories, it)).map(it => report_on(book, it))
}

fn Group.includes(self, categories: [Category], student: Student) -> Bool {
  match self {
    :only(id) => student.id == id
    :everyone => true
    :with_missing_work => not missing_work.missing(categories, student).is_empty()
    :below(letter) =>
      grading.report(categories, student).percent is some(grade) and grade < letter.cutoff
  }
}

fn report_on(book: Book, student: Student) -> Progress {
  Progress {
    class_name: book.name,
    categories: book.categories,
    scale: book.scale,
    student,
    grades: grading.report(book.categories, student),
  }
}
