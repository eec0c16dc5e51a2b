// What a student's grade would become, for each score that they might get on the remaining work.
//
// There's no formula for the score that's needed, since each new score can change which ones are
// dropped. So this grades the finished course once for every whole percentage.
import ./course { Assignment, Category, Student }
import ./grading { Report }
import ./numbers { Percent, WholePercent, points_for }

// `grades[n]` is the course grade after scoring n% on everything in `remaining`.
pub data Outlook { remaining: List<Assignment>, grades: List<Percent> } where grades.size == 101

// Returns none if no work remains that could change the grade.
pub fn outlook(categories: [Category], student: Student) -> Outlook? {
  claim every work: Assignment {
    (result is some(it) and it.remaining.has(work)) == remains(categories, student, work)
  }

  claim if result is some(it) { not it.remaining.is_empty() }
  claim if result is some(it) { identical(it.remaining, remaining_work(categories, student)) }
  claim if result is some(it) {
    every score in 0..=100 {
      is_projected(categories, student, it.remaining, score, it.grades[score])
    }
  }

  remaining = remaining_work(categories, student)
  if remaining.is_empty() { return none }
  var grades = List<Percent>()
  for score in 0..101 {
    invariant remains(categories, student, remaining[0])
    invariant grades.size == score and every lower in 0..score {
      is_projected(categories, student, remaining, lower, grades[lower])
    }

    done = finished(copy student, remaining, score)
    prove done.mark(remaining[0].id) is :scored(_) | :late(some(_))
    prove grading.has_weighted_score(categories, done)
    report = grading.report(categories, done)
    prove report.percent is not none
    grades.push(report.percent else panic("the remaining work has weight, and is now graded"))
  }

  Outlook { remaining, grades }
}

// The lowest whole percentage that reaches the target, or none if even 100% falls short.
pub fn Outlook.needed(self, target: Percent) -> WholePercent? {
  claim if result is some(score) { @grades[score] >= target }
  claim every lower in 0..=100 {
    if @grades[lower] >= target { result is some(score) and score <= lower }
  }

  try @grades.find_where(grade => grade >= target)
}

// Whether the letter with this cutoff may be called safe.
pub fn is_safe(categories: [Category], student: Student, cutoff: Percent) -> Bool {
  claim result
    == (worst_case(categories, student) is some(grade)
      and grade >= cutoff
      and every category in categories { category.weight == 0 or category.assignments.size > 0 })

  worst_case(categories, student) is some(grade)
    and grade >= cutoff
    and left_out(categories).is_empty()
}

// Whatever becomes of the remaining work, the grade is at least this. Zeros aren't the worst where
// they're lifted, since excusing that work may give less. So this leaves out its floors.
pub fn worst_case(categories: [Category], student: Student) -> Percent? {
  spec bare = without_floors(categories, student)
  spec remaining = remaining_work(categories, student)
  claim if result is some(grade) { is_projected(bare, student, remaining, 0, grade) }
  claim if any work in remaining { remains(categories, student, work) } { result is not none }

  done = finished(copy student, remaining_work(categories, student), 0)
  grading.report(without_floors(categories, student), done).percent
}

// A category in which no work remains keeps its floor.
pub fn without_floors(categories: [Category], student: Student) -> List<Category> {
  categories.map(category => {
    is_open = category.assignments.any(work => student.mark(work.id).is_remaining())
    Category { ..category, missing_percent: if is_open { 0 } else { category.missing_percent } }
  })
}

// The categories that will count, but have no assignments yet for a forecast to go by.
pub fn left_out(categories: [Category]) -> List<Category> {
  claim every it: Category {
    result.has(it) == (categories.has(it) and it.weight != 0 and it.assignments.size == 0)
  }

  categories.filter(it => it.weight > 0 and it.assignments.is_empty())
}

fn remaining_work(categories: [Category], student: Student) -> List<Assignment> {
  claim every work in result { remains(categories, student, work) }
  claim every work: Assignment {
    if remains(categories, student, work) { result.has(work) }
  }

  categories
    .filter(category => category.weight > 0)
    .flat_map(category => category.assignments)
    .filter(work => student.mark(work.id).is_remaining())
}

// The student, with that score on all of the remaining work.
fn finished(take student: Student, remaining: [Assignment], score: WholePercent) -> Student {
  claim is_filled_in(old student, remaining, score, result)
  claim every work in remaining { result.mark(work.id) is :scored(_) | :late(some(_)) }

  for at, work in remaining {
    invariant is_filled_in(old student, remaining[..at], score, student)

    student.set_mark(work.id, student.mark(work.id).with_points(points_for(score, work.possible)))
  }

  student
}

// What a right answer is, for the claims above.

// The work has no score yet, and is in a category that has weight.
pub spec fn remains(categories: [Category], student: Student, work: Assignment) -> Bool {
  student.mark(work.id) is :ungraded | :late(none)
    and any category in categories { category.weight > 0 and category.assignments.has(work) }
}

// Each piece of the remaining work has the score, and is late if it was. No other mark has changed.
pub spec fn is_filled_in(
  before: Student,
  remaining: [Assignment],
  score: WholePercent,
  after: Student,
) -> Bool {
  every id: Int {
    if every work in remaining { work.id != id } {
      after.mark(id) == before.mark(id)
    } else {
      (after.mark(id) is :late(_)) == (before.mark(id) is :late(_)) and any work in remaining {
        work.id == id and after.mark(id).points() == points_for(score, work.possible)
      }
    }
  }
}

// It's the grade that the student would have, with that score filled in.
pub spec fn is_projected(
  categories: [Category],
  student: Student,
  remaining: [Assignment],
  score: WholePercent,
  grade: Percent,
) -> Bool {
  any done: Student {
    is_filled_in(student, remaining, score, done) and any report: Report {
      grading.is_report(categories, done, report) and report.percent == grade
    }
  }
}
