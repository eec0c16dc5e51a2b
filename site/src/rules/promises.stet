// What the grades and the forecasts promise, each proved of `report`, which gives every grade that
// the page shows. This file has SPEC.md's three rules, and promises/ has the others, by subject.
import ./course { Assignment, Category, Student }
import ./drops { Score }
import ./grading { CategoryGrade, CourseGrade, Report, report }
import ./marks { Mark }
import ./missing_work { Worth }
import ./numbers { Percent, WholePercent }
import ./outlook { Outlook }

part promises/floor         // What missing work counts as
part promises/missing_work  // What handing it in would give
part promises/safe_letter   // A letter that's called safe
part promises/score_needed  // The score needed on the remaining work

// These have only the lemmas behind them. Start at no_lower.stet.
part proofs/full_marks
part proofs/no_lower
part proofs/projections
part proofs/same_scores

// A score is raised by giving it more points, by forgiving its lateness, or by giving missing work
// any score at all.
spec fn is_same_or_raised(before: Mark, after: Mark) -> Bool {
  match (before, after) {
    (:missing, :scored(_) | :late(some(_))) => true
    (:scored(was), :scored(now)) => was <= now
    (:late(some(was)), :scored(now) | :late(some(now))) => was <= now
    else => before == after
  }
}

spec fn is_no_lower(before: Percent?, after: Percent?) -> Bool {
  if before is some(was) { after is some(now) and now >= was } else { after is none }
}

pub proof fn raising_scores_never_lowers_the_grade(
  categories: [Category],
  before: Student,
  after: Student,
) {
  require every category in categories {
    every work in category.assignments {
      is_same_or_raised(before.mark(work.id), after.mark(work.id))
    }
  }

  spec was = report(categories, before)
  spec now = report(categories, after)
  claim is_no_lower(was.percent, now.percent)

  raised_throughout_is_no_lower(categories, before, was, after, now)
}

// The categories, with the assignment at `position` taken out of the one at `at`.
spec fn without_work(categories: [Category], at: Int, position: Int) -> [Category] {
  require 0 <= at < categories.size and 0 <= position < categories[at].assignments.size

  category = categories[at]
  categories.with_item_at(at, Category {
    ..category,
    assignments: category.assignments.without(position),
  })
}

// The student's grade is just what it would be if the work had never been set.
pub proof fn excused_and_ungraded_work_never_counts(
  categories: [Category],
  student: Student,
  at: Size,
  position: Size,
) {
  require at < categories.size and position < categories[at].assignments.size
  require student.mark(categories[at].assignments[position].id) is :excused
    | :ungraded
    | :late(none)

  spec fewer = without_work(categories, at, position)
  spec with_it = report(categories, student)
  spec without_it = report(fewer, student)
  claim with_it.percent == without_it.percent

  uncounted_work_has_no_score(categories[at], fewer[at], student, position)
  prove grading.grade_category(categories[at], student)
    == grading.grade_category(fewer[at], student)
  prove with_it.categories == without_it.categories
}

pub proof fn drops_are_limited_and_leave_a_score(
  categories: [Category],
  student: Student,
  at: Size,
) {
  require at < categories.size

  spec graded = categories[at].assignments.count(
    work => student.mark(work.id) is :missing | :scored(_) | :late(some(_))
  )
  spec dropped = report(categories, student).categories[at].dropped().size
  claim dropped <= categories[at].drops
  claim if graded > 0 { dropped < graded }
}
