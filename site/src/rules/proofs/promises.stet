// Why better scores never give a lower grade.
//
// The drops that were best for the old scores are still allowed for the new ones, where they do at
// least as well. The best drops for the new scores can only improve on that.
part of promises

// The same assignments are graded, and each earns at least as much.
spec fn are_no_worse(before: [Score], after: [Score]) -> Bool {
  before.size == after.size and every i, was in before {
    was.possible == after[i].possible and was.earned <= after[i].earned
  }
}

spec fn is_no_worse(a: Category, before: Student, b: Category, after: Student) -> Bool {
  a.weight == b.weight
    and a.drops == b.drops
    and are_no_worse(grading.scores_in(a, before), grading.scores_in(b, after))
}

proof fn raising_is_no_worse(category: Category, before: Student, after: Student) {
  require every work in category.assignments {
    is_same_or_raised(before.mark(work.id), after.mark(work.id))
  }

  claim is_no_worse(category, before, category, after)

  filter_same(
    category.assignments,
    work => grading.counts(category, before, work),
    work => grading.counts(category, after, work),
  )
}

proof fn a_higher_setting_is_no_worse(a: Category, b: Category, student: Student) {
  require b == Category { ..a, missing_percent: b.missing_percent }
  require a.missing_percent <= b.missing_percent
  claim is_no_worse(a, student, b, student)

  filter_same(
    a.assignments,
    work => grading.counts(a, student, work),
    work => grading.counts(b, student, work),
  )
}

proof fn earning_the_same_gives_the_same_scores(category: Category, one: Student, other: Student) {
  require every work in category.assignments {
    one.mark(work.id).earned(category, work) == other.mark(work.id).earned(category, work)
  }

  claim identical(grading.graded_work(category, one), grading.graded_work(category, other))
  claim identical(grading.scores_in(category, one), grading.scores_in(category, other))

  filter_same(
    category.assignments,
    work => grading.counts(category, one, work),
    work => grading.counts(category, other, work),
  )
}

proof fn uncounted_work_has_no_score(
  category: Category,
  fewer: Category,
  student: Student,
  position: Size,
) {
  require position < category.assignments.size
    and not grading.counts(category, student, category.assignments[position])
  require identical(fewer, Category {
    ..category,
    assignments: category.assignments.without(position),
  })

  claim grading.scores_in(category, student) == grading.scores_in(fewer, student)

  filter_same(
    fewer.assignments,
    work => grading.counts(category, student, work),
    work => grading.counts(fewer, student, work),
  )
}

proof fn same_drops_do_no_worse(before: [Score], after: [Score], dropped: [Bool]) {
  require are_no_worse(before, after) and dropped.size == before.size
  claim drops.kept_earned(before, dropped) <= drops.kept_earned(after, dropped)
  claim drops.kept_possible(before, dropped) == drops.kept_possible(after, dropped)

  last = dropped.size - 1
  if last >= 0 {
    same_drops_do_no_worse(before[..last], after[..last], dropped[..last])
  }
}

proof fn rounding_up_keeps_order(a: Int, b: Int, c: Int, d: Int) {
  require b > 0 and d > 0 and a * d <= c * b
  claim a.ceil_div(b) <= c.ceil_div(d)

  spec rounded = c.ceil_div(d)
  prove a * d <= rounded * d * b
}

proof fn category_is_no_lower(
  a: Category,
  before: Student,
  was: CategoryGrade,
  b: Category,
  after: Student,
  now: CategoryGrade,
) {
  require grading.is_category_grade(a, before, was) and grading.is_category_grade(b, after, now)
  require is_no_worse(a, before, b, after)
  claim 0 <= was.weight == now.weight and 0 <= was.billionths <= now.billionths

  spec scores = grading.scores_in(b, after)
  same_drops_do_no_worse(grading.scores_in(a, before), scores, was.is_dropped)
  if scores.size > 0 {
    // The old drops are among the choices that the new ones had to match or beat.
    prove drops.is_allowed(scores, b.drops, was.is_dropped)

    // So the exact fraction is no lower, and it only remains to round it.
    prove was.total.earned * now.total.possible <= now.total.earned * was.total.possible
    rounding_up_keeps_order(
      was.total.earned * grading.billion,
      was.total.possible,
      now.total.earned * grading.billion,
      now.total.possible,
    )
  }
}

proof fn no_worse_is_no_lower(
  a: [Category],
  before: Student,
  was: Report,
  b: [Category],
  after: Student,
  now: Report,
) {
  require grading.is_report(a, before, was) and grading.is_report(b, after, now)
  require a.size == b.size and every i, category in a { is_no_worse(category, before, b[i], after) }
  claim is_no_lower(was.percent, now.percent)

  prove every i, grade in was.categories {
    0 <= grade.weight == now.categories[i].weight
      and 0 <= grade.billionths <= now.categories[i].billionths
  } by {
    category_is_no_lower(a[i], before, grade, b[i], after, now.categories[i])
  }
}
