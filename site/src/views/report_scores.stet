// A report's table of categories and assignments, with words in place of the grid's letters.
import ../rules/course { Assignment, Category }
import ../rules/grading { CategoryGrade }
import ../rules/marks { Mark }
import ../rules/numbers { Amount, short }
import ../rules/progress { Progress }

pub view ReportScores(report: Progress) {
  <div>
    <table>
      // A printout repeats this row, so each page of a long report says whose it is.
      <thead>
        <tr>
          <th scope="col">"{report.student.name}'s work"</th>
          <th scope="col" class="number">"Score"</th>
          <th scope="col" class="number">"Out of"</th>
          <th scope="col">"Note"</th>
        </tr>
      </thead>
      for at, category in report.categories {
        grade = report.grades.categories[at]
        dropped = grade.dropped()
        <tbody>
          <tr class="heading">
            <th scope="rowgroup" colspan="4">
              <p><b>"{category.name} "</b> {describe_settings(category)}</p>
              <p>{describe_grade(category, grade)}</p>
            </th>
          </tr>
          for work in category.assignments {
            mark = report.student.mark(work.id)
            <tr>
              <th scope="row">{work.name}</th>
              <td class="number">
                {(mark.points() else mark.earned(category, work)).map(short) else "–"}
              </td>
              <td class="number">{short(work.possible)}</td>
              <td>
                {describe_mark(category, work, mark, dropped.has(work))}
                if mark.lifted_to(category, work) is some(floor) {
                  " It {counts(dropped.has(work))} as {short(floor)}, the minimum."
                }
                if dropped.has(work) { " Dropped, so it doesn't count." }
              </td>
            </tr>
          }
        </tbody>
      }
    </table>
    <p class="method">
      "A category's percentage is its points earned out of its points possible. "
      "Where it allows drops, the scores whose removal helps the most are dropped. "
      if report.categories.all(it => it.missing_percent == 0) {
        "Missing work is a zero unless it's dropped, but excused and ungraded work never is. "
      } else {
        "Missing work counts as the score shown unless it's dropped, "
        "and no score counts for less than it would if missing. "
        "Excused and ungraded work is left out. "
      }
      "The course grade averages the categories that count, with their weights scaled to make 100%."
    </p>
  </div>
}

fn describe_settings(category: Category) -> Text {
  drops = if category.drops == 0 { "no drops" } else { category.drops.with_noun("drop", "drops") }
  var text = "weight {short(category.weight)}%, {drops} allowed"
  if category.missing_percent > 0 {
    text += ", missing work counts as {category.missing_percent}%"
  }

  "({text})"
}

fn describe_grade(category: Category, grade: CategoryGrade) -> Text {
  if category.assignments.is_empty() { return "No assignments yet, so it's left out of the grade." }
  percent =
    grading.percent_of(grade.total) else return "Nothing counts yet, so it's left out of the grade."
  (earned, possible) = (Amount.units(grade.total.earned), Amount.units(grade.total.possible))
  points = "{short(earned)} of {short(possible)} points, {percent}%"
  if category.weight == 0 {
    "{points}. With no weight, it's left out of the grade."
  } else {
    points
  }
}

fn describe_mark(category: Category, work: Assignment, mark: Mark, is_dropped: Bool) -> Text {
  penalty = category.late_penalty
  match mark {
    :scored(_) => ""
    :ungraded => "Not graded yet."
    :excused => "Excused, so it doesn't count."
    :missing if mark.earned(category, work) is some(given) and given > 0 =>
      "Missing, which {counts(is_dropped)} as {short(given)}."
    :missing => "Missing."
    :late(none) => "Late, and not graded yet."
    :late(some(points)) if mark.after_penalty(category) is some(left) and left < points =>
      "Late: {short(points)} before the {penalty}% penalty, {short(left)} after."
    :late(some(_)) => "Late, with nothing taken off."
  }
}

fn counts(is_dropped: Bool) -> Str {
  if is_dropped { "would count" } else { "counts" }
}
