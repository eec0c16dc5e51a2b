// Compares the fair drops with the usual rule, which is to drop the lowest percentages.
import ./course { Assignment, Category, Student }
import ./drops { Total }
import ./grading
import ./numbers { Percent }

pub data UsualRule { dropped: List<Assignment>, percent: Percent }

// What the usual rule would give in this category, if that's less than the student has.
pub fn usual_rule_if_worse(category: Category, student: Student) -> UsualRule? {
  fair = grading.grade_category(category, student)
  fair_percent = try grading.percent_of(fair.total)
  var ranked = fair.graded.map(work => (work, grading.score(category, student, work)))
  ranked.sort_with(
    (a, b) => a.1.earned.units * b.1.possible.units < b.1.earned.units * a.1.possible.units
  )

  count = min(category.drops, ranked.size - 1)
  kept = ranked[count..].map(((_, score)) => score)
  percent = try grading.percent_of(Total(kept))
  if percent >= fair_percent { return none }
  UsualRule { dropped: ranked[..count].map(((work, _)) => work), percent }
}
