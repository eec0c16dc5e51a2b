// Why a student who does at least as well on each assignment has at least as high a grade, even if
// some work that would have been a zero ends up excused, or is never graded.
//
// The drops that were best with those zeros can be carried over to the scores without them, where
// they keep at least as many points earned, out of no more points possible. A category that's left
// with no scores was at 0%, so losing its weight can only raise the average.
part of promises

spec fn does_as_well(
  category: Category,
  work: Assignment,
  before: Student,
  after: Student,
) -> Bool {
  match (before.mark(work.id).earned(category, work), after.mark(work.id).earned(category, work)) {
    (some(was), some(now)) => was <= now
    (some(was), none) => was == 0
    (none, now) => now is none
  }
}

spec fn scores_on(works: [Assignment], category: Category, student: Student) -> [Score] {
  works
    .filter(work => grading.counts(category, student, work))
    .map(work => grading.score(category, student, work))
}

// The same drops, less those of the work that no longer counts.
spec fn carried_over(
  dropped: [Bool],
  works: [Assignment],
  category: Category,
  before: Student,
  after: Student,
) -> [Bool] {
  last = works.size - 1
  if last < 0 { return [] }
  if dropped.size == 0 or not grading.counts(category, before, works[last]) {
    return carried_over(dropped, works[..last], category, before, after)
  }

  earlier = carried_over(dropped[..dropped.size - 1], works[..last], category, before, after)
  if grading.counts(category, after, works[last]) {
    earlier + [dropped[dropped.size - 1]]
  } else {
    earlier
  }
}

proof fn last_score_comes_last(works: [Assignment], category: Category, student: Student) {
  require works.size > 0

  spec last = works[works.size - 1]
  spec earlier = scores_on(works[..works.size - 1], category, student)
  claim identical(
    scores_on(works, category, student),
    if grading.counts(category, student, last) {
      earlier + [grading.score(category, student, last)]
    } else {
      earlier
    },
  )
}

proof fn carried_drops_do_no_worse(
  dropped: [Bool],
  works: [Assignment],
  category: Category,
  before: Student,
  after: Student,
) {
  spec was = scores_on(works, category, before)
  spec now = scores_on(works, category, after)
  spec carried = carried_over(dropped, works, category, before, after)

  require dropped.size == was.size
  require every work in works { does_as_well(category, work, before, after) }

  claim carried.size == now.size
    and carried.count(it => it) <= dropped.count(it => it)
    and drops.kept_earned(now, carried) >= drops.kept_earned(was, dropped)
    and drops.kept_possible(now, carried) <= drops.kept_possible(was, dropped)

  last = works.size - 1
  if last >= 0 {
    last_score_comes_last(works, category, before)
    last_score_comes_last(works, category, after)
    prove does_as_well(category, works[last], before, after)
    if grading.counts(category, before, works[last]) {
      carried_drops_do_no_worse(dropped[..dropped.size - 1], works[..last], category, before, after)
    } else {
      carried_drops_do_no_worse(dropped, works[..last], category, before, after)
    }
  }
}

proof fn category_does_as_well(
  category: Category,
  before: Student,
  was: CategoryGrade,
  after: Student,
  now: CategoryGrade,
) {
  require grading.is_category_grade(category, before, was)
  require grading.is_category_grade(category, after, now)
  require every work in category.assignments { does_as_well(category, work, before, after) }
  claim was.billionths <= now.billionths
  claim now.weight == was.weight or (now.weight == 0 and was.billionths == 0)

  spec scores = grading.scores_in(category, after)
  spec carried = carried_over(was.is_dropped, category.assignments, category, before, after)
  carried_drops_do_no_worse(was.is_dropped, category.assignments, category, before, after)
  if was.total.earned > 0 {
    spec earned = drops.kept_earned(scores, carried)
    spec possible = drops.kept_possible(scores, carried)

    // The carried drops are among the choices that the new ones had to match or beat.
    prove drops.is_allowed(scores, category.drops, carried)
    prove earned * now.total.possible <= now.total.earned * possible
    rounding_up_keeps_order(
      was.total.earned * grading.billion,
      was.total.possible,
      now.total.earned * grading.billion,
      now.total.possible,
    )
  }
}

spec fn earn_more_on_less_weight(was: [CategoryGrade], now: [CategoryGrade]) -> Bool {
  was.size == now.size and every i, grade in was {
    now[i].weight <= grade.weight
      and grade.weight * grade.billionths <= now[i].weight * now[i].billionths
  }
}

proof fn sums_earn_more_on_less_weight(was: [CategoryGrade], now: [CategoryGrade]) {
  require earn_more_on_less_weight(was, now)
  claim now.sum(it => it.weight) <= was.sum(it => it.weight)
  claim 0 <= was.sum(it => it.weight * it.billionths) <= now.sum(it => it.weight * it.billionths)

  last = was.size - 1
  if last >= 0 { sums_earn_more_on_less_weight(was[..last], now[..last]) }
}

proof fn doing_as_well_is_no_lower(
  categories: [Category],
  before: Student,
  was: Report,
  after: Student,
  now: Report,
) {
  require grading.is_report(categories, before, was) and grading.is_report(categories, after, now)
  require every category in categories {
    category.weight == 0
      or every work in category.assignments { does_as_well(category, work, before, after) }
  }

  claim if was.percent is some(lower) and now.percent is some(higher) { lower <= higher }

  prove every i, grade in was.categories {
    now.categories[i].weight <= grade.weight
      and grade.weight * grade.billionths <= now.categories[i].weight * now.categories[i].billionths
  } by {
    if categories[i].weight > 0 {
      category_does_as_well(categories[i], before, grade, after, now.categories[i])
    }
  }

  sums_earn_more_on_less_weight(was.categories, now.categories)
}

// Restates what `finished` does, an assignment at a time. Two assignments could share an id in a
// course that isn't in a Book, so the points may be those of another with the same id.
proof fn filling_in_projects(
  categories: [Category],
  now: Student,
  remaining: [Assignment],
  score: WholePercent,
  done: Student,
) {
  require every work: Assignment {
    remaining.has(work) == outlook.remains(categories, now, work)
  }

  require outlook.is_filled_in(now, remaining, score, done)
  claim every category in categories {
    category.weight == 0 or every work in category.assignments {
      if awaits_a_score(now.mark(work.id)) {
        any twin in remaining {
          twin.id == work.id
            and outlook.remains(categories, now, twin)
            and done.mark(work.id)
              == now.mark(work.id).with_points(numbers.points_for(score, twin.possible))
        }
      } else {
        done.mark(work.id) == now.mark(work.id)
      }
    }
  }
}

// Any mark that counts keeps up with a score of 0. Where there's no floor, any mark at all does.
spec fn keeps_up(categories: [Category], now: Student, score: Int, later: Student) -> Bool {
  every category in categories {
    category.weight == 0 or every work in category.assignments {
      if awaits_a_score(now.mark(work.id)) {
        (score == 0 and (category.missing_percent == 0 or grading.counts(category, later, work)))
          or gets_at_least(score, work, now.mark(work.id), later.mark(work.id))
      } else {
        is_same_or_raised(now.mark(work.id), later.mark(work.id))
      }
    }
  }
}

proof fn projection_is_a_floor(
  categories: [Category],
  now: Student,
  remaining: [Assignment],
  score: WholePercent,
  projected: Percent,
  later: Student,
  final: Report,
) {
  require every work: Assignment {
    remaining.has(work) == outlook.remains(categories, now, work)
  }

  require outlook.is_projected(categories, now, remaining, score, projected)
  require keeps_up(categories, now, score, later) and grading.is_report(categories, later, final)
  claim if final.percent is some(grade) { grade >= projected }

  prove every done: Student {
    every was: Report {
      if outlook.is_filled_in(now, remaining, score, done)
          and grading.is_report(categories, done, was)
          and was.percent == projected
          and final.percent is some(grade) {
        grade >= projected
      }
    }
  } by {
    filling_in_projects(categories, now, remaining, score, done)
    prove every category in categories {
      every work in category.assignments {
        if category.weight > 0 { does_as_well(category, work, done, later) }
      }
    }

    doing_as_well_is_no_lower(categories, done, was, later, final)
  }
}

proof fn zeros_project_one_grade(
  categories: [Category],
  now: Student,
  remaining: [Assignment],
  one: Percent,
  other: Percent,
) {
  require every work: Assignment {
    remaining.has(work) == outlook.remains(categories, now, work)
  }

  require outlook.is_projected(categories, now, remaining, 0, one)
  require outlook.is_projected(categories, now, remaining, 0, other)
  claim one <= other

  prove every done: Student {
    every was: Report {
      if outlook.is_filled_in(now, remaining, 0, done)
          and grading.is_report(categories, done, was)
          and was.percent == other {
        one <= other
      }
    }
  } by {
    filling_in_projects(categories, now, remaining, 0, done)
    projection_is_a_floor(categories, now, remaining, 0, one, done, was)
  }
}

proof fn projection_is_a_ceiling(
  categories: [Category],
  now: Student,
  remaining: [Assignment],
  score: WholePercent,
  projected: Percent,
  later: Student,
  final: Report,
) {
  require every work: Assignment {
    remaining.has(work) == outlook.remains(categories, now, work)
  }

  require outlook.is_projected(categories, now, remaining, score, projected)
  require every category in categories {
    category.weight == 0 or every work in category.assignments {
      if awaits_a_score(now.mark(work.id)) {
        gets_at_most(score, work, now.mark(work.id), later.mark(work.id))
      } else {
        later.mark(work.id) == now.mark(work.id)
      }
    }
  }

  require grading.is_report(categories, later, final)
  claim if final.percent is some(grade) { grade <= projected }

  prove every done: Student {
    every was: Report {
      if outlook.is_filled_in(now, remaining, score, done)
          and grading.is_report(categories, done, was)
          and was.percent == projected
          and final.percent is some(grade) {
        grade <= projected
      }
    }
  } by {
    filling_in_projects(categories, now, remaining, score, done)
    prove every category in categories {
      every work in category.assignments {
        if category.weight > 0 { does_as_well(category, work, later, done) }
      }
    }

    doing_as_well_is_no_lower(categories, later, final, done, was)
  }
}
