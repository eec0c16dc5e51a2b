// Figures for a whole class.
import ./course { Assignment, Category, Student }
import ./drops { Score, Total }
import ./grading { Report }
import ./numbers { Percent }

// The class's average on an assignment. Missing work is in it, and so are scores that were dropped.
pub fn assignment_average(category: Category, work: Assignment, students: [Student]) -> Percent? {
  var scores = List<Score>()
  for student in students {
    earned = student.mark(work.id).earned(category.late_penalty) else continue
    scores.push(Score { earned, possible: work.possible })
  }

  grading.percent_of(Total(scores))
}

// The average of the course grades, among the students who have one.
pub fn class_average(reports: [Report]) -> Percent? {
  grades = reports.filter_map(report => report.percent)
  if grades.is_empty() { none } else { grades.sum().div(grades.size, :half_up) }
}
