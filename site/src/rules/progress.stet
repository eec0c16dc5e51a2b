// Who gets a progress report, and what goes into it.
import ./book { Book }
import ./course { Category, Student }
import ./grading { Report }
import ./letters { Letter, Scale }
import ./missing_work

pub type Group = only(student_id: Int) | everyone | with_missing_work | below(Letter)

// A report is drawn from this and the date alone, so it has nothing of any other student's.
pub data Progress {
  class_name: Text,
  categories: List<Category>,
  scale: Scale,
  student: Student,
  grades: Report,
}

// They're in the grid's order.
pub fn reports(book: Book, group: Group) -> List<Progress> {
  spec chosen = book.students.filter(it => group.includes(book.categories, it))
  claim result.size == chosen.size and every at, it in result { identical(it.student, chosen[at]) }

  // The grid gets its grades and drops from this same call, and its letters from this scale.
  claim every it in result {
    it.grades == grading.report(book.categories, it.student)
      and it.scale == book.scale
      and it.categories == book.categories
  }

  book.students.filter(it => group.includes(book.categories, it)).map(it => report_on(book, it))
}

// The letter for "Those below a letter". The one that was chosen may be from another scale.
pub fn letter_for(scale: Scale, chosen: Str) -> Letter? {
  // There's always a letter to be below, so a failing student is never passed over.
  claim if result is some(it) { scale.letters.has(it) } else { scale.letters.is_empty() }
  claim if any it in scale.letters { it.name == chosen } {
    result?.name == chosen
  } else if any it in scale.letters { it.name == "C" } {
    result?.name == "C"
  } else {
    every it in scale.letters { result is some(lowest) and lowest.cutoff <= it.cutoff }
  }

  scale.letters.first_where(it => it.name == chosen)
    else scale.letters.first_where(it => it.name == "C")
    else scale.letters.min_by(it => it.cutoff)
}

fn Group.includes(self, categories: [Category], student: Student) -> Bool {
  claim if self is :with_missing_work {
    result == any category in categories {
      any work in category.assignments { student.mark(work.id) is :missing }
    }
  }

  claim if self is :below(_) and result { grading.has_weighted_score(categories, student) }

  match self {
    :only(id) => student.id == id
    :everyone => true
    :with_missing_work => not missing_work.missing(categories, student).is_empty()
    :below(letter) =>
      grading.report(categories, student).percent is some(grade) and grade < letter.cutoff
  }
}

fn report_on(book: Book, student: Student) -> Progress {
  Progress {
    class_name: book.name,
    categories: book.categories,
    scale: book.scale,
    student,
    grades: grading.report(book.categories, student),
  }
}

// Whoever else is in the class, and whatever their names, marks and comments, a student gets the
// same report.
pub proof fn a_report_ignores_the_other_students(
  one: Book,
  other: Book,
  group: Group,
  other_group: Group,
) {
  require one.name == other.name and one.categories == other.categories and one.scale == other.scale
  claim every mine in reports(one, group) {
    every twin in reports(other, other_group) {
      if identical(mine.student, twin.student) { mine == twin }
    }
  }
}

pub proof fn choosing_one_student_shows_no_other(book: Book, id: Int) {
  claim every it in reports(book, :only(id)) { it.student.id == id }
}
