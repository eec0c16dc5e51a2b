// What a student's missing work would be worth, if it were handed in. It would then be late.
import ./course { Assignment, Category, Student }
import ./grading { CourseGrade }
import ./outlook { Outlook }

// The course grade if this alone got full marks. It's none while nothing that has weight is graded.
pub data Worth { work: Assignment, grade: CourseGrade? }

// The highest grade comes first, and ties are in the grid's order.
pub fn each_alone(categories: [Category], student: Student) -> List<Worth> {
  missing(categories, student)
    .map(work => Worth { work, grade: grade_with_full_marks(categories, student, [work]) })
    .sorted_by(it => -(it.grade?.units else 0))
}

pub fn all_together(categories: [Category], student: Student) -> CourseGrade? {
  grade_with_full_marks(categories, student, missing(categories, student))
}

// The outlook in which the missing work is to be scored along with the remaining work. It's none
// unless some of the missing work has weight.
pub fn outlook_if_handed_in(categories: [Category], student: Student) -> Outlook? {
  if not has_weight(categories, student) { return none }
  outlook.outlook(categories, handed_in(copy student, missing(categories, student)))
}

// Whether any missing work is in a category that has weight.
pub fn has_weight(categories: [Category], student: Student) -> Bool {
  categories.any(
    it => it.weight > 0 and it.assignments.any(work => student.mark(work.id) is :missing)
  )
}

// That includes work that's dropped, or has no weight.
pub fn missing(categories: [Category], student: Student) -> List<Assignment> {
  categories.flat_map(it => it.assignments).filter(work => student.mark(work.id) is :missing)
}

fn grade_with_full_marks(
  categories: [Category],
  student: Student,
  works: [Assignment],
) -> CourseGrade? {
  grading.report(categories, with_full_marks(copy student, works)).percent
}

fn with_full_marks(take student: Student, works: [Assignment]) -> Student {
  for work in works { student.set_mark(work.id, :late(work.possible)) }

  student
}

fn handed_in(take student: Student, works: [Assignment]) -> Student {
  for work in works { student.set_mark(work.id, :late(none)) }

  student
}
