// Promises about the score needed. Each compares what a student is told now with the grade that
// they get later, and none relies on how outlook.stet finds the remaining work or fills it in.
part of promises

spec fn awaits_a_score(mark: Mark) -> Bool { mark is :ungraded | :late(none) }

// The work gets at least that percentage of its points, and isn't late unless it already was.
spec fn gets_at_least(score: Int, work: Assignment, now: Mark, later: Mark) -> Bool {
  match later {
    :scored(points) => points.units * 100 >= score * work.possible.units
    :late(some(points)) => now is :late(_) and points.units * 100 >= score * work.possible.units
    else => false
  }
}

// Scoring what's shown or more, by any amount on each assignment, reaches the cutoff.
pub proof fn the_score_needed_is_enough(
  categories: [Category],
  now: Student,
  ahead: Outlook,
  later: Student,
  cutoff: Percent,
  score: WholePercent,
) {
  require outlook.outlook(categories, now) == ahead and ahead.needed(cutoff) == score
  require every category in categories {
    category.weight == 0 or every work in category.assignments {
      if awaits_a_score(now.mark(work.id)) {
        gets_at_least(score, work, now.mark(work.id), later.mark(work.id))
      } else {
        is_same_or_raised(now.mark(work.id), later.mark(work.id))
      }
    }
  }

  spec final = report(categories, later)
  claim final.percent is some(grade) and grade >= cutoff

  prove outlook.remains(categories, now, ahead.remaining[0])
  prove grading.has_weighted_score(categories, later)
  projection_is_a_lower_bound(
    categories,
    now,
    ahead.remaining,
    score,
    ahead.grades[score],
    later,
    final,
  )
}

// A score needed of 0% is enough so long as all of the remaining work counts, even if it's late or
// missing.
pub proof fn any_mark_that_counts_is_enough_for_zero(
  categories: [Category],
  now: Student,
  ahead: Outlook,
  later: Student,
  cutoff: Percent,
) {
  require outlook.outlook(categories, now) == ahead and ahead.needed(cutoff) == 0
  require every category in categories {
    category.weight == 0 or every work in category.assignments {
      if awaits_a_score(now.mark(work.id)) {
        later.mark(work.id) is :missing | :scored(_) | :late(some(_))
      } else {
        is_same_or_raised(now.mark(work.id), later.mark(work.id))
      }
    }
  }

  spec final = report(categories, later)
  claim final.percent is some(grade) and grade >= cutoff

  prove outlook.remains(categories, now, ahead.remaining[0])
  prove grading.has_weighted_score(categories, later)
  projection_is_a_lower_bound(categories, now, ahead.remaining, 0, ahead.grades[0], later, final)
}

// The work gets at most that percentage of its points, and is still late if it was, or else it goes
// missing.
spec fn gets_at_most(score: Int, work: Assignment, now: Mark, later: Mark) -> Bool {
  match later {
    :scored(points) => now is not :late(_) and points.units * 100 <= score * work.possible.units
    :late(some(points)) => points.units * 100 <= score * work.possible.units
    else => later is :missing
  }
}

// Scoring a whole percent less than what's shown, or worse, on every assignment falls short. So do
// full marks if the cutoff is "out of reach".
pub proof fn less_than_the_score_needed_falls_short(
  categories: [Category],
  now: Student,
  ahead: Outlook,
  later: Student,
  cutoff: Percent,
  score: WholePercent,
) {
  require outlook.outlook(categories, now) == ahead
  require if ahead.needed(cutoff) is some(needed) { score < needed }
  require every category in categories {
    category.weight == 0 or every work in category.assignments {
      if awaits_a_score(now.mark(work.id)) {
        gets_at_most(score, work, now.mark(work.id), later.mark(work.id))
      } else {
        later.mark(work.id) == now.mark(work.id)
      }
    }
  }

  spec final = report(categories, later)
  claim final.percent is some(grade) and grade < cutoff

  prove outlook.remains(categories, now, ahead.remaining[0])
  prove grading.has_weighted_score(categories, later)
  projection_is_an_upper_bound(
    categories,
    now,
    ahead.remaining,
    score,
    ahead.grades[score],
    later,
    final,
  )
}
