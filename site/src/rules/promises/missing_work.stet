// Promises about what handing in missing work would do. None relies on how rules/missing_work.stet
// hands it in.
part of promises

// Handing in one assignment late, for full marks, gives just the grade that's listed for it. Extra
// credit, forgiven lateness or any other raised score gives no less.
pub proof fn one_assignment_is_worth_what_is_listed(
  categories: [Category],
  now: Student,
  listed: List<Worth>,
  at: Size,
  later: Student,
) {
  require missing_work.each_alone(categories, now) == listed and at < listed.size

  spec work = listed[at].work
  spec final = report(categories, later)
  claim if every id: Int { later.mark(id) == mark_after(work, now, id) } {
    final.percent == listed[at].grade
  }

  claim if every category in categories {
    every it in category.assignments {
      is_same_or_raised(mark_after(work, now, it.id), later.mark(it.id))
    }
  } {
    is_no_lower(listed[at].grade, final.percent)
  }

  full_marks_give_their_worth(categories, now, [work], listed[at].grade, later, final)
}

spec fn mark_after(handed_in: Assignment, now: Student, id: Int) -> Mark {
  if id == handed_in.id { :late(handed_in.possible) } else { now.mark(id) }
}

// The same goes for handing in all of it.
pub proof fn all_together_are_worth_what_is_listed(
  categories: [Category],
  now: Student,
  works: List<Assignment>,
  later: Student,
) {
  require missing_work.missing(categories, now) == works

  spec listed = missing_work.all_together(categories, now)
  spec final = report(categories, later)
  claim if every category in categories {
    every work in category.assignments { later.mark(work.id) == made_up(work, now) }
  } {
    final.percent == listed
  }

  claim if every category in categories {
    every work in category.assignments {
      is_same_or_raised(made_up(work, now), later.mark(work.id))
    }
  } {
    is_no_lower(listed, final.percent)
  }

  prove every done: Student {
    if missing_work.has_full_marks(now, works, done) {
      is_all_made_up(categories, now, done, later)
    }
  } by {
    full_marks_make_it_all_up(categories, now, works, done, later)
  }

  full_marks_give_their_worth(categories, now, works, listed, later, final)
}

spec fn made_up(work: Assignment, now: Student) -> Mark {
  if now.mark(work.id) is :missing { :late(work.possible) } else { now.mark(work.id) }
}

// Scoring the second score needed or more, on each missing and each remaining assignment, reaches
// the cutoff. The missing work may be late, or have that forgiven.
pub proof fn the_second_score_needed_is_enough(
  categories: [Category],
  now: Student,
  ahead: Outlook,
  later: Student,
  cutoff: Percent,
  score: WholePercent,
) {
  require missing_work.outlook_if_handed_in(categories, now) == ahead
    and ahead.needed(cutoff) == score
  require every category in categories {
    category.weight == 0 or every work in category.assignments {
      match now.mark(work.id) {
        :missing | :late(none) => gets_at_least(score, work, :late(none), later.mark(work.id))
        :ungraded => gets_at_least(score, work, :ungraded, later.mark(work.id))
        else => is_same_or_raised(now.mark(work.id), later.mark(work.id))
      }
    }
  }

  claim report(categories, later).percent is some(grade) and grade >= cutoff

  spec waiting = missing_work.handed_in(now, missing_work.missing(categories, now))
  the_score_needed_is_enough(categories, waiting, ahead, later, cutoff, score)
}

// A whole percent less, with the missing work late, falls short. So do full marks if the cutoff is
// "out of reach".
pub proof fn less_than_the_second_score_falls_short(
  categories: [Category],
  now: Student,
  ahead: Outlook,
  later: Student,
  cutoff: Percent,
  score: WholePercent,
) {
  require missing_work.outlook_if_handed_in(categories, now) == ahead
  require if ahead.needed(cutoff) is some(needed) { score < needed }
  require every category in categories {
    category.weight == 0 or every work in category.assignments {
      match now.mark(work.id) {
        :missing | :late(none) => gets_at_most(score, work, :late(none), later.mark(work.id))
        :ungraded => gets_at_most(score, work, :ungraded, later.mark(work.id))
        else => later.mark(work.id) == now.mark(work.id)
      }
    }
  }

  claim report(categories, later).percent is some(grade) and grade < cutoff

  spec waiting = missing_work.handed_in(now, missing_work.missing(categories, now))
  less_than_the_score_needed_falls_short(categories, waiting, ahead, later, cutoff, score)
}
