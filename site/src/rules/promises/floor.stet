// Promises about the floor, which is a category's setting for what missing work counts as.
part of promises

// Where the setting is 0, this says that an M is a zero.
pub proof fn missing_work_counts_like_its_percentage_typed_in(
  categories: [Category],
  student: Student,
  typed: Student,
) {
  require every category in categories {
    every work in category.assignments {
      if student.mark(work.id) is :missing {
        typed.mark(work.id) is :scored(points)
          and points.units == (work.possible.units * category.missing_percent).ceil_div(100)
      } else {
        typed.mark(work.id) == student.mark(work.id)
      }
    }
  }

  spec with_m = report(categories, student)
  spec with_score = report(categories, typed)
  claim with_m.percent == with_score.percent

  // That's each category's points, grade and drops.
  claim every category in categories {
    grading.grade_category(category, student) == grading.grade_category(category, typed)
  } by {
    earning_the_same_gives_the_same_scores(category, student, typed)
  }

  doing_as_well_is_no_lower(categories, student, with_m, categories, typed, with_score)
  doing_as_well_is_no_lower(categories, typed, with_score, categories, student, with_m)
}

spec fn differ_only_in_the_setting(before: [Category], after: [Category]) -> Bool {
  before.size == after.size and every at, was in before {
    after[at] == Category { ..was, missing_percent: after[at].missing_percent }
  }
}

pub proof fn raising_the_setting_never_lowers_the_grade(
  before: [Category],
  after: [Category],
  student: Student,
) {
  require differ_only_in_the_setting(before, after)
  require every at, category in before { category.missing_percent <= after[at].missing_percent }

  spec was = report(before, student)
  spec now = report(after, student)
  claim is_no_lower(was.percent, now.percent)

  doing_as_well_is_no_lower(before, student, was, after, student, now)
}
