// A report's table of categories and assignments, with words in place of the grid's letters.
import ../rules/counting { Counting }
import ../rules/course { Category }
import ../rules/grading { CategoryGrade }
import ../rules/numbers { short }
import ../rules/progress { Progress }
import ./figures { points_text }

pub view ReportScores(report: Progress) {
  <div>
    <table>
      // A printout repeats this row, so each page of a long report says whose it is.
      <thead>
        <tr>
          <th scope="col">"{report.student.name}'s work"</th>
          <th scope="col" class="number">"Score"</th>
          <th scope="col" class="number">"Out of"</th>
          <th scope="col">"Note"</th>
        </tr>
      </thead>
      for at, category in report.categories {
        grade = report.grades.categories[at]
        dropped = grade.dropped()
        <tbody>
          <tr class="heading">
            <th scope="rowgroup" colspan="4">
              <p><b>"{category.name} "</b> {describe_settings(category)}</p>
              <p>{describe_grade(category, grade)}</p>
            </th>
          </tr>
          for work in category.assignments {
            mark = report.student.mark(work.id)
            <tr>
              <th scope="row">{work.name}</th>
              <td class="number">
                {(mark.points() else mark.earned(category, work)).map(short) else "–"}
              </td>
              <td class="number">{short(work.possible)}</td>
              <td>{note(Counting(mark, category, work), category, dropped.has(work))}</td>
            </tr>
          }
        </tbody>
      }
    </table>
    <p class="method">
      "A category's percentage is its points earned out of its points possible. "
      "Where it allows drops, the scores whose removal helps the most are dropped. "
      if report.categories.all(it => it.missing_percent == 0) {
        "Missing work is a zero unless it's dropped, but excused and ungraded work never is. "
      } else {
        "Missing work counts as the score shown unless it's dropped, "
        "and no score counts for less than it would if missing. "
        "Excused and ungraded work is left out. "
      }
      "The course grade averages the categories that count, with their weights scaled to make 100%."
    </p>
  </div>
}

fn describe_settings(category: Category) -> Text {
  drops = if category.drops == 0 { "no drops" } else { category.drops.with_noun("drop", "drops") }
  var text = "weight {short(category.weight)}%, {drops} allowed"
  if category.missing_percent > 0 {
    text += ", missing work counts as {category.missing_percent}%"
  }

  "({text})"
}

fn describe_grade(category: Category, grade: CategoryGrade) -> Text {
  if category.assignments.is_empty() { return "No assignments yet, so it's left out of the grade." }
  percent =
    grading.percent_of(grade.total) else return "Nothing counts yet, so it's left out of the grade."
  points = "{points_text(grade.total)}, {percent}%"
  if category.weight == 0 {
    "{points}. With no weight, it's left out of the grade."
  } else {
    points
  }
}

// These are a parent's words. The line under the grid has its own, for the teacher.
fn note(counted: Counting, category: Category, is_dropped: Bool) -> Text {
  counts = if is_dropped { "would count" } else { "counts" }
  var text: Text = match counted.kind {
    :ungraded => "Not graded yet."
    :excused => "Excused, so it doesn't count."
    :missing_at_zero => "Missing."
    :missing_with_credit(given) => "Missing, which {counts} as {short(given)}."
    :on_time(_) => ""
    :late_and_ungraded => "Late, and not graded yet."
    :late_with_penalty(points, left) =>
      "Late: {short(points)} before the {category.late_penalty}% penalty, {short(left)} after."
    :late_with_no_penalty(_) => "Late, with nothing taken off."
  }

  if counted.lifted_to is some(floor) { text += " It {counts} as {short(floor)}, the minimum." }
  if is_dropped { text += " Dropped, so it doesn't count." }
  text
}
