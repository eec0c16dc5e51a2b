// What goes into a progress report.
import ./book { Book }
import ./course { Category, Student }
import ./grading { Report }
import ./letters { Scale }

// A report is drawn from this and the date alone, so it has nothing of any other student's.
pub data Progress {
  class_name: Text,
  categories: List<Category>,
  scale: Scale,
  student: Student,
  grades: Report,
}

pub fn of(book: Book, student: Student) -> Progress {
  Progress {
    class_name: book.name,
    categories: book.categories,
    scale: book.scale,
    student,
    grades: grading.report(book.categories, student),
  }
}
