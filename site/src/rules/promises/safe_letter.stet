// Promises about a letter that's called safe.
part of promises

// A letter that's called safe is kept, whether the remaining work is scored, late, missing, excused
// or never graded. So is one that would be called safe, if no category were left out.
pub proof fn a_safe_letter_is_safe(
  categories: [Category],
  now: Student,
  ahead: Outlook,
  later: Student,
  cutoff: Percent,
) {
  require report(categories, now).percent is not none
  require outlook.outlook(categories, now) == ahead
  require outlook.is_safe(categories, now, cutoff)
    or (outlook.worst_case(categories, now) is some(worst) and worst >= cutoff)
  require every category in categories {
    category.weight == 0 or every work in category.assignments {
      awaits_a_score(now.mark(work.id)) or is_same_or_raised(now.mark(work.id), later.mark(work.id))
    }
  }

  // It would be kept even without the floors, and they can only add to the grade.
  spec bare = outlook.without_floors(categories, now)
  spec unlifted = report(bare, later)
  spec final = report(categories, later)
  claim unlifted.percent is some(least)
    and final.percent is some(grade)
    and cutoff <= least <= grade

  prove grading.has_weighted_score(bare, later)
  if outlook.worst_case(categories, now) is some(lowest) {
    projection_is_a_lower_bound(bare, now, ahead.remaining, 0, lowest, later, unlifted)
  }

  raising_the_setting_never_lowers_the_grade(bare, categories, later)
}

// Zeros are the worst case unless some of the remaining work has a floor. So with the setting at 0,
// a letter is safe just when zeros would keep it, and no category is left out.
pub proof fn zeros_are_the_worst_case_without_a_floor(
  categories: [Category],
  now: Student,
  ahead: Outlook,
) {
  require outlook.outlook(categories, now) == ahead
  require every category in categories {
    category.missing_percent == 0
      or every work in category.assignments { not awaits_a_score(now.mark(work.id)) }
  }

  spec worst = outlook.worst_case(categories, now)
  claim worst == ahead.grades[0]

  prove outlook.remains(categories, now, ahead.remaining[0])
  if worst is some(grade) {
    zeros_project_one_grade(categories, now, ahead.remaining, grade, ahead.grades[0])
    zeros_project_one_grade(categories, now, ahead.remaining, ahead.grades[0], grade)
  }
}
