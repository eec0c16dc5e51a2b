// The grid of students and assignments.
import ../rules/course { Assignment, Student }
import ../rules/grading { Report }
import ../rules/marks { Mark }
import ../rules/numbers { short }
import ../rules/summary
import ../state/gradebook
import ./figures { LetterBadge, category_class, percent_text }

pub view Sheet() {
  <div class="sheet">
    <table id="sheet" role="grid" aria-label="Scores">
      <Headings/>
      <tbody>
        for line, student in gradebook.book.students {
          <StudentRow student={student} report={gradebook.reports[line]}/>
        }
      </tbody>
      <Averages/>
    </table>
  </div>
}

view Headings() {
  <thead>
    <tr>
      <th class="student" rowspan="2" scope="col">"Student"</th>
      <th class="grade" rowspan="2" scope="col">"Grade"</th>
      for at, category in gradebook.book.categories {
        if category.assignments.is_empty() { continue }
        <th class="band {category_class(at)}" colspan={category.assignments.size} scope="colgroup">
          <div>
            <span>
              <b>"{category.name} "</b>
              "{short(category.weight)}%"
              if category.drops > 0 { " · drop {category.drops}" }
            </span>
          </div>
        </th>
      }
    </tr>
    <tr>
      for category in gradebook.book.categories {
        for position, work in category.assignments {
          <th class="work" class.opens-category={position == 0} scope="col">
            <span>{work.name}</span>
            <small>"/{short(work.possible)}"</small>
          </th>
        }
      }
    </tr>
  </thead>
}

view StudentRow(student: Student, report: Report) {
  live dropped = report.categories.flat_map(grade => grade.dropped().map(work => work.id))

  <tr>
    <th class="student" scope="row">{student.name}</th>
    <td class="grade">
      "{percent_text(report.percent)} "
      if report.percent is some(percent) {
        <LetterBadge name={gradebook.book.scale.name_for(percent)}/>
      }
    </td>
    for work in gradebook.assignments {
      <MarkCell work={work} mark={student.mark(work.id)} is_dropped={@dropped.has(work.id)}/>
    }
  </tr>
}

live first_of_each_category = gradebook.book.categories.filter_map(it => it.assignments.first()?.id)

view MarkCell(work: Assignment, mark: Mark, is_dropped: Bool) {
  <td
    class="mark"
    class.opens-category={@first_of_each_category.has(work.id)}
    class.dropped={is_dropped}
    class.extra={mark.points() is some(points) and points > work.possible}
  >
    if mark.points() is some(points) { <span class="points">{short(points)}</span> }
    match mark {
      :missing => <abbr class="tag missing" title="Missing">"M"</abbr>
      :excused => <abbr class="tag excused" title="Excused">"E"</abbr>
      :late(_) => <abbr class="tag late" title="Late">"L"</abbr>
      else => {}
    }
    if is_dropped { <span class="sr-only">" dropped"</span> }
  </td>
}

view Averages() {
  <tfoot>
    <tr>
      <th class="student" scope="row">"Class average"</th>
      <td class="grade">{percent_text(summary.class_average(gradebook.reports))}</td>
      for category in gradebook.book.categories {
        for position, work in category.assignments {
          <td class.opens-category={position == 0}>
            {percent_text(summary.assignment_average(category, work, gradebook.book.students))}
          </td>
        }
      }
    </tr>
  </tfoot>
}
