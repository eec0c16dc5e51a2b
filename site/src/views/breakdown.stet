// A student's grade in each category, and what was dropped to get it.
import icons { Icon }
import ../rules/comparison
import ../rules/course { Assignment, Category, Student }
import ../rules/grading { CategoryGrade, Report }
import ../rules/numbers { short }
import ./figures { category_class, percent_text, points_text }

pub view Breakdown(categories: [Category], student: Student, report: Report) {
  <ul id="breakdown" aria-label="Categories">
    for at, category in categories {
      <li class={category_class(at)}>
        <CategoryLines category={category} student={student} grade={report.categories[at]}/>
      </li>
    }
  </ul>
}

view CategoryLines(category: Category, student: Student, grade: CategoryGrade) {
  percent = grading.percent_of(grade.total)
  dropped = grade.dropped()

  <h3>
    <span>{category.name} <small>" {short(category.weight)}%"</small></span>
    <span>{percent_text(percent)}</span>
  </h3>
  <div class="meter"><div style.width="{min(percent?.units else 0, 1000) / 10}%"></div></div>
  <p>
    if percent is none {
      "Nothing counts yet, so it's left out of the grade."
    } else {
      {points_text(grade.total)}
      if not dropped.is_empty() { ", after dropping {names(dropped)}" }
    }
  </p>
  if comparison.usual_rule_if_worse(category, student) is some(usual) {
    <p class="gain">
      <Icon name={icons.sparkles}/>
      "Dropping the lowest by percentage ({names(usual.dropped)}) would give only {usual.percent}%."
    </p>
  }
}

fn names(assignments: [Assignment]) -> Text {
  all = assignments.map(work => work.name)
  if all.size <= 2 { return all.join(" and ") }
  "{all[..all.size - 1].join(", ")} and {all[all.size - 1]}"
}
