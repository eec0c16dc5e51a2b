// Why two sets of marks, or two lists of assignments, can give just the same scores. A category's
// grade and drops go by nothing else.
part of promises

proof fn earning_the_same_gives_the_same_scores(category: Category, one: Student, other: Student) {
  require every work in category.assignments {
    one.mark(work.id).earned(category, work) == other.mark(work.id).earned(category, work)
  }

  claim identical(grading.graded_work(category, one), grading.graded_work(category, other))
  claim identical(grading.scores_in(category, one), grading.scores_in(category, other))

  filter_same(
    category.assignments,
    work => grading.counts(category, one, work),
    work => grading.counts(category, other, work),
  )
}

proof fn uncounted_work_has_no_score(
  category: Category,
  fewer: Category,
  student: Student,
  position: Size,
) {
  require position < category.assignments.size
    and not grading.counts(category, student, category.assignments[position])
  require identical(fewer, Category {
    ..category,
    assignments: category.assignments.without(position),
  })

  claim identical(grading.graded_work(category, student), grading.graded_work(fewer, student))
  claim identical(grading.scores_in(category, student), grading.scores_in(fewer, student))

  filter_same(
    fewer.assignments,
    work => grading.counts(category, student, work),
    work => grading.counts(fewer, student, work),
  )
}
