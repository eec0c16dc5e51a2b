// The rules in SPEC.md, each proved of `report`, which gives every grade that the page shows.
import ./course { Category, Student }
import ./drops { Score }
import ./grading { CategoryGrade, Report, report }
import ./marks { Mark }
import ./numbers { Percent }

part proofs/promises

// A score is raised by giving it more points, by forgiving its lateness, or by giving missing work
// any score at all.
spec fn is_same_or_raised(before: Mark, after: Mark) -> Bool {
  match (before, after) {
    (:missing, :scored(_) | :late(some(_))) => true
    (:scored(was), :scored(now)) => was <= now
    (:late(some(was)), :scored(now) | :late(some(now))) => was <= now
    else => before == after
  }
}

spec fn is_no_lower(before: Percent?, after: Percent?) -> Bool {
  if before is some(was) { after is some(now) and now >= was } else { after is none }
}

pub proof fn raising_scores_never_lowers_the_grade(
  categories: [Category],
  before: Student,
  after: Student,
) {
  require every id: Int { is_same_or_raised(before.mark(id), after.mark(id)) }

  spec was = report(categories, before)
  spec now = report(categories, after)
  claim is_no_lower(was.percent, now.percent)

  prove every category in categories { is_no_worse(category, before, category, after) } by {
    raising_is_no_worse(category, before, after)
  }

  no_worse_is_no_lower(categories, before, was, categories, after, now)
}

// The categories, with the assignment at `position` taken out of the one at `at`.
spec fn without_work(categories: [Category], at: Int, position: Int) -> [Category] {
  require 0 <= at < categories.size and 0 <= position < categories[at].assignments.size

  category = categories[at]
  categories.with_item_at(at, Category {
    ..category,
    assignments: category.assignments.without(position),
  })
}

// The student's grade is just what it would be if the work had never been set.
pub proof fn excused_and_ungraded_work_never_counts(
  categories: [Category],
  student: Student,
  at: Size,
  position: Size,
) {
  require at < categories.size and position < categories[at].assignments.size
  require student.mark(categories[at].assignments[position].id) is :excused
    | :ungraded
    | :late(none)

  spec fewer = without_work(categories, at, position)
  spec with_it = report(categories, student)
  spec without_it = report(fewer, student)
  claim with_it.percent == without_it.percent

  uncounted_work_has_no_score(categories[at], fewer[at], student, position)
  no_worse_is_no_lower(categories, student, with_it, fewer, student, without_it)
  no_worse_is_no_lower(fewer, student, without_it, categories, student, with_it)
}

pub proof fn drops_are_limited_and_leave_a_score(
  categories: [Category],
  student: Student,
  at: Size,
) {
  require at < categories.size

  spec graded = categories[at].assignments.count(
    work => student.mark(work.id) is :missing | :scored(_) | :late(some(_))
  )
  spec dropped = report(categories, student).categories[at].dropped().size
  claim dropped <= categories[at].drops
  claim if graded > 0 { dropped < graded }
}
