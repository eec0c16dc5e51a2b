// Figures for a whole class.
import ./course { Assignment, Category, Student }
import ./drops { Score, Total }
import ./grading { Report }
import ./numbers { Percent }

// The class's average on an assignment. Missing work is in it, and so are scores that were dropped.
pub fn assignment_average(category: Category, work: Assignment, students: [Student]) -> Percent? {
  // Excused and ungraded work isn't a zero here either.
  claim grading.is_shown_as(
    earned_by(students, category, work),
    count_graded(students, work) * work.possible.units,
    result,
  )

  var scores = List<Score>()
  for at, student in students {
    invariant scores.size == count_graded(students[..at], work)
    invariant scores.sum(it => it.earned.units) == earned_by(students[..at], category, work)
    invariant scores.sum(it => it.possible.units) == scores.size * work.possible.units

    earned = student.mark(work.id).earned(category, work) else continue
    scores.push(Score { earned, possible: work.possible })
  }

  grading.percent_of(Total(scores))
}

// The average of the course grades, among the students who have one.
pub fn class_average(reports: [Report]) -> Percent? {
  spec graded = reports.count(it => it.percent is not none)
  spec tenths = reports.sum(it => it.percent?.units else 0)
  claim if graded == 0 {
    result is none
  } else {
    result?.units == (2 * tenths + graded) / (2 * graded)
  }

  grades = reports.filter_map(report => report.percent)
  if grades.is_empty() { none } else { grades.sum().div(grades.size, :half_up) }
}

spec fn count_graded(students: [Student], work: Assignment) -> Int {
  students.count(it => it.mark(work.id) is :missing | :scored(_) | :late(some(_)))
}

spec fn earned_by(students: [Student], category: Category, work: Assignment) -> Int {
  students.sum(it => it.mark(work.id).earned(category, work)?.units else 0)
}
