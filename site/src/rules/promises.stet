// The rules in SPEC.md, each proved of `report`, which gives every grade that the page shows.
import ./course { Assignment, Category, Student }
import ./drops { Score }
import ./grading { CategoryGrade, CourseGrade, Report, report }
import ./marks { Mark }
import ./missing_work { Worth }
import ./numbers { Percent, WholePercent }
import ./outlook { Outlook }

part proofs/missing_work
part proofs/no_lower
part proofs/projections
part proofs/same_scores

// A score is raised by giving it more points, by forgiving its lateness, or by giving missing work
// any score at all.
spec fn is_same_or_raised(before: Mark, after: Mark) -> Bool {
  match (before, after) {
    (:missing, :scored(_) | :late(some(_))) => true
    (:scored(was), :scored(now)) => was <= now
    (:late(some(was)), :scored(now) | :late(some(now))) => was <= now
    else => before == after
  }
}

spec fn is_no_lower(before: Percent?, after: Percent?) -> Bool {
  if before is some(was) { after is some(now) and now >= was } else { after is none }
}

pub proof fn raising_scores_never_lowers_the_grade(
  categories: [Category],
  before: Student,
  after: Student,
) {
  require every category in categories {
    every work in category.assignments {
      is_same_or_raised(before.mark(work.id), after.mark(work.id))
    }
  }

  spec was = report(categories, before)
  spec now = report(categories, after)
  claim is_no_lower(was.percent, now.percent)

  raised_throughout_is_no_lower(categories, before, was, after, now)
}

// The categories, with the assignment at `position` taken out of the one at `at`.
spec fn without_work(categories: [Category], at: Int, position: Int) -> [Category] {
  require 0 <= at < categories.size and 0 <= position < categories[at].assignments.size

  category = categories[at]
  categories.with_item_at(at, Category {
    ..category,
    assignments: category.assignments.without(position),
  })
}

// The student's grade is just what it would be if the work had never been set.
pub proof fn excused_and_ungraded_work_never_counts(
  categories: [Category],
  student: Student,
  at: Size,
  position: Size,
) {
  require at < categories.size and position < categories[at].assignments.size
  require student.mark(categories[at].assignments[position].id) is :excused
    | :ungraded
    | :late(none)

  spec fewer = without_work(categories, at, position)
  spec with_it = report(categories, student)
  spec without_it = report(fewer, student)
  claim with_it.percent == without_it.percent

  uncounted_work_has_no_score(categories[at], fewer[at], student, position)
  prove grading.grade_category(categories[at], student)
    == grading.grade_category(fewer[at], student)
  prove with_it.categories == without_it.categories
}

pub proof fn drops_are_limited_and_leave_a_score(
  categories: [Category],
  student: Student,
  at: Size,
) {
  require at < categories.size

  spec graded = categories[at].assignments.count(
    work => student.mark(work.id) is :missing | :scored(_) | :late(some(_))
  )
  spec dropped = report(categories, student).categories[at].dropped().size
  claim dropped <= categories[at].drops
  claim if graded > 0 { dropped < graded }
}

// These are about what missing work counts as.

// Where the setting is 0, this says that an M is a zero.
pub proof fn missing_work_counts_like_its_percentage_typed_in(
  categories: [Category],
  student: Student,
  typed: Student,
) {
  require every category in categories {
    every work in category.assignments {
      if student.mark(work.id) is :missing {
        typed.mark(work.id) is :scored(points)
          and points.units == (work.possible.units * category.missing_percent).ceil_div(100)
      } else {
        typed.mark(work.id) == student.mark(work.id)
      }
    }
  }

  spec with_m = report(categories, student)
  spec with_score = report(categories, typed)
  claim with_m.percent == with_score.percent

  // That's each category's points, grade and drops.
  claim every category in categories {
    grading.grade_category(category, student) == grading.grade_category(category, typed)
  } by {
    earning_the_same_gives_the_same_scores(category, student, typed)
  }

  doing_as_well_is_no_lower(categories, student, with_m, categories, typed, with_score)
  doing_as_well_is_no_lower(categories, typed, with_score, categories, student, with_m)
}

spec fn differ_only_in_the_setting(before: [Category], after: [Category]) -> Bool {
  before.size == after.size and every at, was in before {
    after[at] == Category { ..was, missing_percent: after[at].missing_percent }
  }
}

pub proof fn raising_the_setting_never_lowers_the_grade(
  before: [Category],
  after: [Category],
  student: Student,
) {
  require differ_only_in_the_setting(before, after)
  require every at, category in before { category.missing_percent <= after[at].missing_percent }

  spec was = report(before, student)
  spec now = report(after, student)
  claim is_no_lower(was.percent, now.percent)

  doing_as_well_is_no_lower(before, student, was, after, student, now)
}

// These are about the score needed. Each compares what a student is told now with the grade that
// they get later, and none relies on how outlook.stet finds the remaining work or fills it in.

spec fn awaits_a_score(mark: Mark) -> Bool { mark is :ungraded | :late(none) }

// The work gets at least that percentage of its points, and isn't late unless it already was.
spec fn gets_at_least(score: Int, work: Assignment, now: Mark, later: Mark) -> Bool {
  match later {
    :scored(points) => points.units * 100 >= score * work.possible.units
    :late(some(points)) => now is :late(_) and points.units * 100 >= score * work.possible.units
    else => false
  }
}

// Scoring what's shown or more, by any amount on each assignment, reaches the cutoff.
pub proof fn the_score_needed_is_enough(
  categories: [Category],
  now: Student,
  ahead: Outlook,
  later: Student,
  cutoff: Percent,
  score: WholePercent,
) {
  require outlook.outlook(categories, now) == ahead and ahead.needed(cutoff) == score
  require every category in categories {
    category.weight == 0 or every work in category.assignments {
      if awaits_a_score(now.mark(work.id)) {
        gets_at_least(score, work, now.mark(work.id), later.mark(work.id))
      } else {
        is_same_or_raised(now.mark(work.id), later.mark(work.id))
      }
    }
  }

  spec final = report(categories, later)
  claim final.percent is some(grade) and grade >= cutoff

  prove outlook.remains(categories, now, ahead.remaining[0])
  prove grading.has_weighted_score(categories, later)
  projection_is_a_floor(categories, now, ahead.remaining, score, ahead.grades[score], later, final)
}

// A score needed of 0% is enough so long as all of the remaining work counts, even if it's late or
// missing.
pub proof fn any_mark_that_counts_is_enough_for_zero(
  categories: [Category],
  now: Student,
  ahead: Outlook,
  later: Student,
  cutoff: Percent,
) {
  require outlook.outlook(categories, now) == ahead and ahead.needed(cutoff) == 0
  require every category in categories {
    category.weight == 0 or every work in category.assignments {
      if awaits_a_score(now.mark(work.id)) {
        later.mark(work.id) is :missing | :scored(_) | :late(some(_))
      } else {
        is_same_or_raised(now.mark(work.id), later.mark(work.id))
      }
    }
  }

  spec final = report(categories, later)
  claim final.percent is some(grade) and grade >= cutoff

  prove outlook.remains(categories, now, ahead.remaining[0])
  prove grading.has_weighted_score(categories, later)
  projection_is_a_floor(categories, now, ahead.remaining, 0, ahead.grades[0], later, final)
}

// A letter that's called safe is kept, whether the remaining work is scored, late, missing, excused
// or never graded. So is one that would be called safe, if no category were left out.
pub proof fn a_safe_letter_is_safe(
  categories: [Category],
  now: Student,
  ahead: Outlook,
  later: Student,
  cutoff: Percent,
) {
  require report(categories, now).percent is not none
  require outlook.outlook(categories, now) == ahead
  require outlook.is_safe(categories, now, cutoff)
    or (outlook.worst_case(categories, now) is some(worst) and worst >= cutoff)
  require every category in categories {
    category.weight == 0 or every work in category.assignments {
      awaits_a_score(now.mark(work.id)) or is_same_or_raised(now.mark(work.id), later.mark(work.id))
    }
  }

  // It would be kept even without the floors, and they can only add to the grade.
  spec bare = outlook.without_floors(categories, now)
  spec unlifted = report(bare, later)
  spec final = report(categories, later)
  claim unlifted.percent is some(least)
    and final.percent is some(grade)
    and cutoff <= least <= grade

  prove grading.has_weighted_score(bare, later)
  if outlook.worst_case(categories, now) is some(lowest) {
    projection_is_a_floor(bare, now, ahead.remaining, 0, lowest, later, unlifted)
  }

  raising_the_setting_never_lowers_the_grade(bare, categories, later)
}

// There's no caution unless some of the remaining work has a floor. So with the setting at 0, a
// letter is safe just when zeros would keep it, and no category is left out.
pub proof fn zeros_are_the_worst_case_without_a_floor(
  categories: [Category],
  now: Student,
  ahead: Outlook,
) {
  require outlook.outlook(categories, now) == ahead
  require every category in categories {
    category.missing_percent == 0
      or every work in category.assignments { not awaits_a_score(now.mark(work.id)) }
  }

  spec worst = outlook.worst_case(categories, now)
  claim worst == ahead.grades[0]

  prove outlook.remains(categories, now, ahead.remaining[0])
  if worst is some(grade) {
    zeros_project_one_grade(categories, now, ahead.remaining, grade, ahead.grades[0])
    zeros_project_one_grade(categories, now, ahead.remaining, ahead.grades[0], grade)
  }
}

// The work gets at most that percentage of its points, and is still late if it was, or else it goes
// missing.
spec fn gets_at_most(score: Int, work: Assignment, now: Mark, later: Mark) -> Bool {
  match later {
    :scored(points) => now is not :late(_) and points.units * 100 <= score * work.possible.units
    :late(some(points)) => points.units * 100 <= score * work.possible.units
    else => later is :missing
  }
}

// Scoring a whole percent less than what's shown, or worse, on every assignment falls short. So do
// full marks if the cutoff is "out of reach".
pub proof fn less_than_the_score_needed_falls_short(
  categories: [Category],
  now: Student,
  ahead: Outlook,
  later: Student,
  cutoff: Percent,
  score: WholePercent,
) {
  require outlook.outlook(categories, now) == ahead
  require if ahead.needed(cutoff) is some(needed) { score < needed }
  require every category in categories {
    category.weight == 0 or every work in category.assignments {
      if awaits_a_score(now.mark(work.id)) {
        gets_at_most(score, work, now.mark(work.id), later.mark(work.id))
      } else {
        later.mark(work.id) == now.mark(work.id)
      }
    }
  }

  spec final = report(categories, later)
  claim final.percent is some(grade) and grade < cutoff

  prove outlook.remains(categories, now, ahead.remaining[0])
  prove grading.has_weighted_score(categories, later)
  projection_is_a_ceiling(
    categories,
    now,
    ahead.remaining,
    score,
    ahead.grades[score],
    later,
    final,
  )
}

// The rest are about missing work, and likewise don't rely on how missing_work.stet hands it in.

// Handing in one assignment late, for full marks, gives just the grade that's listed for it. Extra
// credit, forgiven lateness or any other raised score gives no less.
pub proof fn one_assignment_is_worth_what_is_listed(
  categories: [Category],
  now: Student,
  listed: List<Worth>,
  at: Size,
  later: Student,
) {
  require missing_work.each_alone(categories, now) == listed and at < listed.size

  spec work = listed[at].work
  spec final = report(categories, later)
  claim if every id: Int { later.mark(id) == mark_after(work, now, id) } {
    final.percent == listed[at].grade
  }

  claim if every category in categories {
    every it in category.assignments {
      is_same_or_raised(mark_after(work, now, it.id), later.mark(it.id))
    }
  } {
    is_no_lower(listed[at].grade, final.percent)
  }

  full_marks_give_their_worth(categories, now, [work], listed[at].grade, later, final)
}

spec fn mark_after(handed_in: Assignment, now: Student, id: Int) -> Mark {
  if id == handed_in.id { :late(handed_in.possible) } else { now.mark(id) }
}

// The same goes for handing in all of it.
pub proof fn all_together_are_worth_what_is_listed(
  categories: [Category],
  now: Student,
  works: List<Assignment>,
  later: Student,
) {
  require missing_work.missing(categories, now) == works

  spec listed = missing_work.all_together(categories, now)
  spec final = report(categories, later)
  claim if every category in categories {
    every work in category.assignments { later.mark(work.id) == made_up(work, now) }
  } {
    final.percent == listed
  }

  claim if every category in categories {
    every work in category.assignments {
      is_same_or_raised(made_up(work, now), later.mark(work.id))
    }
  } {
    is_no_lower(listed, final.percent)
  }

  prove every done: Student {
    if missing_work.has_full_marks(now, works, done) {
      is_all_made_up(categories, now, done, later)
    }
  } by {
    full_marks_make_it_all_up(categories, now, works, done, later)
  }

  full_marks_give_their_worth(categories, now, works, listed, later, final)
}

spec fn made_up(work: Assignment, now: Student) -> Mark {
  if now.mark(work.id) is :missing { :late(work.possible) } else { now.mark(work.id) }
}

// Scoring the second score needed or more, on each missing and each remaining assignment, reaches
// the cutoff. The missing work may be late, or have that forgiven.
pub proof fn the_second_score_needed_is_enough(
  categories: [Category],
  now: Student,
  ahead: Outlook,
  later: Student,
  cutoff: Percent,
  score: WholePercent,
) {
  require missing_work.outlook_if_handed_in(categories, now) == ahead
    and ahead.needed(cutoff) == score
  require every category in categories {
    category.weight == 0 or every work in category.assignments {
      match now.mark(work.id) {
        :missing | :late(none) => gets_at_least(score, work, :late(none), later.mark(work.id))
        :ungraded => gets_at_least(score, work, :ungraded, later.mark(work.id))
        else => is_same_or_raised(now.mark(work.id), later.mark(work.id))
      }
    }
  }

  claim report(categories, later).percent is some(grade) and grade >= cutoff

  spec waiting = missing_work.handed_in(now, missing_work.missing(categories, now))
  the_score_needed_is_enough(categories, waiting, ahead, later, cutoff, score)
}

// A whole percent less, with the missing work late, falls short. So do full marks if the cutoff is
// "out of reach".
pub proof fn less_than_the_second_score_falls_short(
  categories: [Category],
  now: Student,
  ahead: Outlook,
  later: Student,
  cutoff: Percent,
  score: WholePercent,
) {
  require missing_work.outlook_if_handed_in(categories, now) == ahead
  require if ahead.needed(cutoff) is some(needed) { score < needed }
  require every category in categories {
    category.weight == 0 or every work in category.assignments {
      match now.mark(work.id) {
        :missing | :late(none) => gets_at_most(score, work, :late(none), later.mark(work.id))
        :ungraded => gets_at_most(score, work, :ungraded, later.mark(work.id))
        else => later.mark(work.id) == now.mark(work.id)
      }
    }
  }

  claim report(categories, later).percent is some(grade) and grade < cutoff

  spec waiting = missing_work.handed_in(now, missing_work.missing(categories, now))
  less_than_the_score_needed_falls_short(categories, waiting, ahead, later, cutoff, score)
}
