// What a student's missing work would be worth, if it were handed in. It would then be late.
import ./course { Assignment, Category, Student }
import ./grading { CourseGrade, Report }
import ./outlook { Outlook }

// The course grade if this alone got full marks. It's none while nothing that has weight is graded.
pub data Worth { work: Assignment, grade: CourseGrade? }

// The highest grade comes first, and ties are in the grid's order.
pub fn each_alone(categories: [Category], student: Student) -> List<Worth> {
  claim result.size == missing(categories, student).size
  claim every work in missing(categories, student) {
    any it in result { it.work == work }
  }

  claim every it in result {
    is_missing(categories, student, it.work) and is_worth(categories, student, [it.work], it.grade)
  }

  claim every at in 1..result.size { (result[at - 1].grade else 0) >= (result[at].grade else 0) }

  missing(categories, student)
    .map(work => Worth { work, grade: grade_with_full_marks(categories, student, [work]) })
    .sorted_by(it => -(it.grade?.units else 0))
}

pub fn all_together(categories: [Category], student: Student) -> CourseGrade? {
  claim is_worth(categories, student, missing(categories, student), result)

  grade_with_full_marks(categories, student, missing(categories, student))
}

// The outlook in which the missing work is to be scored along with the remaining work. It's none
// unless some of the missing work has weight.
pub fn outlook_if_handed_in(categories: [Category], student: Student) -> Outlook? {
  claim (result is not none) == has_weight(categories, student)

  if not has_weight(categories, student) { return none }
  outlook.outlook(categories, handed_in(copy student, missing(categories, student)))
}

// Whether any missing work is in a category that has weight.
pub fn has_weight(categories: [Category], student: Student) -> Bool {
  categories.any(
    it => it.weight > 0 and it.assignments.any(work => student.mark(work.id) is :missing)
  )
}

// Whether any missing work counts for more than zero, even if it's dropped or has no weight.
pub fn has_credit(categories: [Category], student: Student) -> Bool {
  claim result == any category in categories {
    any work in category.assignments {
      mark = student.mark(work.id)
      mark is :missing and mark.earned(category, work) != 0
    }
  }

  categories.any(
    it => it.missing_percent > 0 and it.assignments.any(work => student.mark(work.id) is :missing)
  )
}

// That includes work that's dropped, or has no weight.
pub fn missing(categories: [Category], student: Student) -> List<Assignment> {
  claim every work in result { is_missing(categories, student, work) }
  claim every work: Assignment {
    if is_missing(categories, student, work) { result.has(work) }
  }

  categories.flat_map(it => it.assignments).filter(work => student.mark(work.id) is :missing)
}

fn grade_with_full_marks(
  categories: [Category],
  student: Student,
  works: [Assignment],
) -> CourseGrade? {
  claim is_worth(categories, student, works, result)

  grading.report(categories, with_full_marks(copy student, works)).percent
}

fn with_full_marks(take student: Student, works: [Assignment]) -> Student {
  claim has_full_marks(old student, works, result)

  for work in works { student.set_mark(work.id, :late(work.possible)) }

  student
}

pub fn handed_in(take student: Student, works: [Assignment]) -> Student {
  claim is_handed_in(old student, works, result)

  for work in works { student.set_mark(work.id, :late(none)) }

  student
}

// What a right answer is, for the claims above and those in promises/missing_work.stet.

pub spec fn is_missing(categories: [Category], student: Student, work: Assignment) -> Bool {
  student.mark(work.id) is :missing
    and any category in categories { category.assignments.has(work) }
}

spec fn is_handed_in(before: Student, works: [Assignment], after: Student) -> Bool {
  every id: Int {
    if every work in works { work.id != id } {
      after.mark(id) == before.mark(id)
    } else {
      after.mark(id) is :late(none)
    }
  }
}

pub spec fn has_full_marks(before: Student, works: [Assignment], after: Student) -> Bool {
  every id: Int {
    if every work in works { work.id != id } {
      after.mark(id) == before.mark(id)
    } else {
      any work in works { work.id == id and after.mark(id) == :late(work.possible) }
    }
  }
}

pub spec fn is_worth(
  categories: [Category],
  student: Student,
  works: [Assignment],
  grade: CourseGrade?,
) -> Bool {
  any done: Student {
    has_full_marks(student, works, done) and any report: Report {
      grading.is_report(categories, done, report) and report.percent == grade
    }
  }
}
