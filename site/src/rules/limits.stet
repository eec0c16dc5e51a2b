// Every calculation comes to an end, and none overflows or panics.
//
// Nothing calls these functions. They put the limit on a class's size in one place, so that the
// calculations don't have to test it, and their other claims hold without it.
import ./comparison { UsualRule }
import ./course { Assignment, Category, Student }
import ./grading { Report }
import ./missing_work { Worth }
import ./numbers { Percent, WholePercent }
import ./outlook
import ./summary

// A browser's storage has room for far fewer students, categories or assignments than this.
const most = 100_000_000

spec fn is_within_limits(categories: [Category]) -> Bool {
  categories.size <= most and every category in categories { category.assignments.size <= most }
}

pub fn grading_finishes(categories: [Category], student: Student) -> (Percent?, List<Assignment>) {
  proved require is_within_limits(categories)
  claim terminates
  claim never panics

  report = grading.report(categories, student)
  (report.percent, report.dropped())
}

pub fn outlook_finishes(
  categories: [Category],
  student: Student,
  cutoff: Percent,
) -> WholePercent? {
  proved require is_within_limits(categories)
  claim terminates
  claim never panics

  (try outlook.outlook(categories, student)).needed(cutoff)
}

pub fn safe_letter_finishes(categories: [Category], student: Student, cutoff: Percent) -> Bool {
  proved require is_within_limits(categories)
  claim terminates
  claim never panics

  outlook.is_safe(categories, student, cutoff)
}

pub fn missing_list_finishes(categories: [Category], student: Student) -> (List<Worth>, Percent?) {
  proved require is_within_limits(categories)
  claim terminates
  claim never panics

  (missing_work.each_alone(categories, student), missing_work.all_together(categories, student))
}

pub fn second_score_finishes(
  categories: [Category],
  student: Student,
  cutoff: Percent,
) -> WholePercent? {
  proved require is_within_limits(categories)
  claim terminates
  claim never panics

  (try missing_work.outlook_if_handed_in(categories, student)).needed(cutoff)
}

pub fn comparison_finishes(category: Category, student: Student) -> UsualRule? {
  proved require category.assignments.size <= most
  claim terminates
  claim never panics

  comparison.usual_rule_if_worse(category, student)
}

pub fn assignment_average_finishes(
  category: Category,
  work: Assignment,
  students: [Student],
) -> Percent? {
  proved require students.size <= most
  claim terminates
  claim never panics

  summary.assignment_average(category, work, students)
}

pub fn class_average_finishes(categories: [Category], students: [Student]) -> Percent? {
  proved require is_within_limits(categories) and students.size <= most
  claim terminates
  claim never panics

  summary.class_average(students.map(student => grading.report(categories, student)))
}
