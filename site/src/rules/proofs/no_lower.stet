// Why a student who does at least as well on each assignment has at least as high a grade. Every
// promise that compares a better grade with a worse one rests on `doing_as_well_is_no_lower`.
//
// The drops that were best before can be carried over to the scores after, where they keep at least
// as many points earned, out of no more points possible. The best drops can only improve on that. A
// category that's left with no scores was at 0%, so losing its weight can only raise the average.
//
// Throughout, `before` is graded by `a`, and `after` by `b`, which may have other floors.
part of promises

// The work earns at least as much. Work that was a zero may also end up excused or ungraded.
spec fn does_as_well(
  work: Assignment,
  a: Category,
  before: Student,
  b: Category,
  after: Student,
) -> Bool {
  match (before.mark(work.id).earned(a, work), after.mark(work.id).earned(b, work)) {
    (some(was), some(now)) => was <= now
    (some(was), none) => was == 0
    (none, now) => now is none
  }
}

spec fn scores_on(works: [Assignment], category: Category, student: Student) -> [Score] {
  works
    .filter(work => grading.counts(category, student, work))
    .map(work => grading.score(category, student, work))
}

// The same drops, less those of the work that no longer counts.
spec fn carried_over(
  dropped: [Bool],
  works: [Assignment],
  a: Category,
  before: Student,
  b: Category,
  after: Student,
) -> [Bool] {
  last = works.size - 1
  if last < 0 { return [] }
  if dropped.size == 0 or not grading.counts(a, before, works[last]) {
    return carried_over(dropped, works[..last], a, before, b, after)
  }

  earlier = carried_over(dropped[..dropped.size - 1], works[..last], a, before, b, after)
  if grading.counts(b, after, works[last]) {
    earlier + [dropped[dropped.size - 1]]
  } else {
    earlier
  }
}

proof fn last_score_comes_last(works: [Assignment], category: Category, student: Student) {
  require works.size > 0

  spec last = works[works.size - 1]
  spec earlier = scores_on(works[..works.size - 1], category, student)
  claim identical(
    scores_on(works, category, student),
    if grading.counts(category, student, last) {
      earlier + [grading.score(category, student, last)]
    } else {
      earlier
    },
  )
}

proof fn carried_drops_do_no_worse(
  dropped: [Bool],
  works: [Assignment],
  a: Category,
  before: Student,
  b: Category,
  after: Student,
) {
  spec was = scores_on(works, a, before)
  spec now = scores_on(works, b, after)
  spec carried = carried_over(dropped, works, a, before, b, after)

  require dropped.size == was.size
  require every work in works { does_as_well(work, a, before, b, after) }

  claim carried.size == now.size
    and carried.count(it => it) <= dropped.count(it => it)
    and drops.kept_earned(now, carried) >= drops.kept_earned(was, dropped)
    and drops.kept_possible(now, carried) <= drops.kept_possible(was, dropped)

  last = works.size - 1
  if last >= 0 {
    last_score_comes_last(works, a, before)
    last_score_comes_last(works, b, after)
    prove does_as_well(works[last], a, before, b, after)
    if grading.counts(a, before, works[last]) {
      carried_drops_do_no_worse(dropped[..dropped.size - 1], works[..last], a, before, b, after)
    } else {
      carried_drops_do_no_worse(dropped, works[..last], a, before, b, after)
    }
  }
}

proof fn rounding_up_keeps_order(a: Int, b: Int, c: Int, d: Int) {
  require b > 0 and d > 0 and a * d <= c * b
  claim a.ceil_div(b) <= c.ceil_div(d)

  spec rounded = c.ceil_div(d)
  prove a * d <= rounded * d * b
}

proof fn category_does_as_well(
  a: Category,
  before: Student,
  was: CategoryGrade,
  b: Category,
  after: Student,
  now: CategoryGrade,
) {
  require grading.is_category_grade(a, before, was)
  require grading.is_category_grade(b, after, now)
  require b == Category { ..a, missing_percent: b.missing_percent }
  require every work in a.assignments { does_as_well(work, a, before, b, after) }
  claim was.billionths <= now.billionths
  claim now.weight == was.weight or (now.weight == 0 and was.billionths == 0)

  spec scores = grading.scores_in(b, after)
  spec carried = carried_over(was.is_dropped, a.assignments, a, before, b, after)
  carried_drops_do_no_worse(was.is_dropped, a.assignments, a, before, b, after)
  if was.total.earned > 0 {
    spec earned = drops.kept_earned(scores, carried)
    spec possible = drops.kept_possible(scores, carried)

    // The carried drops are among the choices that the new ones had to match or beat.
    prove drops.is_allowed(scores, b.drops, carried)
    prove earned * now.total.possible <= now.total.earned * possible
    rounding_up_keeps_order(
      was.total.earned * grading.billion,
      was.total.possible,
      now.total.earned * grading.billion,
      now.total.possible,
    )
  }
}

spec fn earn_more_on_less_weight(was: [CategoryGrade], now: [CategoryGrade]) -> Bool {
  was.size == now.size and every i, grade in was {
    now[i].weight <= grade.weight
      and grade.weight * grade.billionths <= now[i].weight * now[i].billionths
  }
}

proof fn sums_earn_more_on_less_weight(was: [CategoryGrade], now: [CategoryGrade]) {
  require earn_more_on_less_weight(was, now)
  claim now.sum(it => it.weight) <= was.sum(it => it.weight)
  claim 0 <= was.sum(it => it.weight * it.billionths) <= now.sum(it => it.weight * it.billionths)

  last = was.size - 1
  if last >= 0 { sums_earn_more_on_less_weight(was[..last], now[..last]) }
}

proof fn doing_as_well_is_no_lower(
  a: [Category],
  before: Student,
  was: Report,
  b: [Category],
  after: Student,
  now: Report,
) {
  require grading.is_report(a, before, was) and grading.is_report(b, after, now)
  require differ_only_in_the_setting(a, b)
  require every i, it in a {
    it.weight == 0 or every work in it.assignments { does_as_well(work, it, before, b[i], after) }
  }

  claim if was.percent is some(lower) and now.percent is some(higher) { lower <= higher }

  prove every i, grade in was.categories {
    now.categories[i].weight <= grade.weight
      and grade.weight * grade.billionths <= now.categories[i].weight * now.categories[i].billionths
  } by {
    if a[i].weight > 0 {
      category_does_as_well(a[i], before, grade, b[i], after, now.categories[i])
    }
  }

  sums_earn_more_on_less_weight(was.categories, now.categories)
}

spec fn is_raised_throughout(categories: [Category], before: Student, after: Student) -> Bool {
  every category in categories {
    every work in category.assignments {
      is_same_or_raised(before.mark(work.id), after.mark(work.id))
    }
  }
}

// This is the usual case, in which only the marks change, and each is raised or stays the same.
proof fn raised_throughout_is_no_lower(
  categories: [Category],
  before: Student,
  was: Report,
  after: Student,
  now: Report,
) {
  require grading.is_report(categories, before, was) and grading.is_report(categories, after, now)
  claim if is_raised_throughout(categories, before, after) { is_no_lower(was.percent, now.percent) }

  if is_raised_throughout(categories, before, after) {
    grading.a_weighted_score_gives_a_grade(categories, before, was)
    grading.a_weighted_score_gives_a_grade(categories, after, now)
    doing_as_well_is_no_lower(categories, before, was, categories, after, now)
  }
}
