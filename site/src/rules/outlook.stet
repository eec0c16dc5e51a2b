// What a student's grade would become, for each score that they might get on the remaining work.
//
// There's no formula for the score that's needed, since each new score can change which ones are
// dropped. So this grades the finished course once for every whole percentage.
import ./course { Assignment, Category, Student }
import ./grading
import ./numbers { Amount, Percent, Points, Possible, WholePercent }

// `grades[n]` is the course grade after scoring n% on everything in `remaining`.
pub data Outlook { remaining: List<Assignment>, grades: List<Percent> } where grades.size == 101

// Returns none if no work remains that could change the grade.
pub fn outlook(categories: [Category], student: Student) -> Outlook? {
  claim if result is some(it) {
    every score in 0..=100 {
      grading.report(categories, finished(student, it.remaining, score)).percent == it.grades[score]
    }
  }

  remaining = remaining_work(categories, student)
  if remaining.is_empty() { return none }
  var grades = List<Percent>()
  for score in 0..101 {
    report = grading.report(categories, finished(copy student, remaining, score))
    grades.push(report.percent else panic("the remaining work has weight, and is now graded"))
  }

  Outlook { remaining, grades }
}

// The lowest whole percentage that reaches the target, or none if even 100% falls short.
pub fn Outlook.needed(self, target: Percent) -> WholePercent? {
  claim if result is some(score) { @grades[score] >= target }
  claim every lower in 0..=100 {
    if @grades[lower] >= target { result is some(score) and score <= lower }
  }

  try @grades.find_where(grade => grade >= target)
}

// A percentage of an assignment's points, rounded up to a score that could be entered.
pub fn points_for(score: WholePercent, possible: Possible) -> Points {
  Amount.units((possible.units * score).ceil_div(100))
}

fn remaining_work(categories: [Category], student: Student) -> List<Assignment> {
  categories
    .filter(category => category.weight > 0)
    .flat_map(category => category.assignments)
    .filter(work => student.mark(work.id).is_remaining())
}

fn finished(take student: Student, remaining: [Assignment], score: WholePercent) -> Student {
  for work in remaining {
    student.set_mark(work.id, student.mark(work.id).with_points(points_for(score, work.possible)))
  }

  student
}
