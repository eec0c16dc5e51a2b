// The grid of students and assignments. Its controls act through `pointer.run`, which ignores a
// stray double click.
import extra/data_table/cells { Cell }
import ../rules/course { Assignment, Student }
import ../rules/grading { Report }
import ../rules/marks { Mark }
import ../rules/numbers { short }
import ../rules/summary
import ../state/cursor
import ../state/entry
import ../state/gradebook
import ../state/keys
import ../state/pointer
import ./figures { LetterBadge, category_class, percent_text }

pub view Sheet() {
  <div class="sheet">
    <table
      id="sheet"
      role="grid"
      aria-label="Scores"
      aria-multiselectable="true"
      aria-activedescendant={cursor.element_id(cursor.cell)}
      tabindex="0"
      autofocus
      on.keydown={keys.press(event)}
      on.click={pointer.end_tap(event)}
      on.pointerdown={pointer.begin_tap()}
      on.mouseup={pointer.end_drag()}
      on.mouseleave={pointer.end_drag()}
    >
      <Headings/>
      <tbody>
        for line, student in gradebook.book.students {
          <StudentRow line={line} student={student} report={gradebook.reports[line]}/>
        }
      </tbody>
      <Averages/>
    </table>
  </div>
}

view Headings() {
  <thead>
    <tr>
      <td class="legend" colspan="2">
        <span class="dropped"><span class="points">"13"</span></span> " is a dropped score"
      </td>
      for at, category in gradebook.book.categories {
        if category.assignments.is_empty() { continue }
        <th class="band {category_class(at)}" colspan={category.assignments.size} scope="colgroup">
          <div>
            <span>
              <b>"{category.name} "</b>
              "{short(category.weight)}%"
              if category.drops > 0 { " · drop {category.drops}" }
              if category.missing_percent > 0 {
                <small>" Missing counts as {category.missing_percent}%"</small>
              }
            </span>
          </div>
        </th>
      }
    </tr>
    <tr>
      <th class="student" scope="col">"Student"</th>
      <th class="grade" scope="col">"Grade"</th>
      for category in gradebook.book.categories {
        for position, work in category.assignments {
          <th
            class="work"
            aria-label="{work.name}, out of {short(work.possible)}"
            class.opens-category={position == 0}
            class.current={cursor.work?.id == work.id}
            scope="col"
          >
            <button
              class="plain"
              tabindex="-1"
              aria-label="Edit {work.name}"
              data-tip="Edit {work.name}"
              on.click={pointer.run(event, :edit_assignment(work.id))}
            >
              <span>{work.name}</span>
              <small>"/{short(work.possible)}"</small>
            </button>
          </th>
        }
      }
    </tr>
  </thead>
}

view StudentRow(line: Size, student: Student, report: Report) {
  live dropped = report.dropped().map(work => work.id)
  live is_current = cursor.cell.line == line

  // Only the rows that the cursor leaves or enters have to look at their cells again.
  live selected = if cursor.block.top <= line <= cursor.block.bottom {
    some(cursor.block)
  } else {
    none
  }

  <tr class.current={@is_current}>
    <th
      class="student"
      scope="row"
      title={student.name}
      on.mousedown={pointer.run(event, :select_student(student.id))}
    >
      {student.name}
    </th>
    <td class="grade" on.mousedown={pointer.run(event, :select_student(student.id))}>
      <span class="percent">"{percent_text(report.percent)} "</span>
      if report.percent is some(percent) {
        <LetterBadge name={gradebook.book.scale.name_for(percent)}/>
      }
    </td>
    for column, work in gradebook.assignments {
      <MarkCell
        cell={Cell { line, column }}
        work={work}
        mark={student.mark(work.id)}
        is_dropped={@dropped.has(work.id)}
        is_current={@is_current and cursor.cell.column == column}
        is_selected={@selected is some(block) and block.left <= column <= block.right}
      />
    }
  </tr>
}

live first_of_each_category = gradebook.book.categories.filter_map(it => it.assignments.first()?.id)

view MarkCell(
  cell: Cell,
  work: Assignment,
  mark: Mark,
  is_dropped: Bool,
  is_current: Bool,
  is_selected: Bool,
) {
  live draft = if is_current { entry.draft } else { none }

  <td
    id={cursor.element_id(cell)}
    aria-selected={is_selected}
    class="mark"
    class.current={is_current}
    class.opens-category={@first_of_each_category.has(work.id)}
    class.dropped={is_dropped}
    class.extra={mark.extra_credit(work) is not none}
    on.mousedown={pointer.run(event, :select_cell(cell))}
    on.mouseenter={pointer.drag_onto(cell)}
    on.dblclick={pointer.run(event, :edit_cell)}
  >
    if @draft is some(draft) {
      <Editor draft={draft} work={work}/>
    } else {
      <MarkText mark={mark}/>
    }
    if is_dropped { <span class="sr-only">" dropped"</span> }
  </td>
}

view Editor(draft: entry.Draft, work: Assignment) {
  <input
    id="entry"
    aria-label="Score out of {short(work.possible)}"
    aria-invalid={draft.is_refused}
    aria-describedby="cell-note"
    inputmode="decimal"
    autocomplete="off"
    value={draft.text}
    on.input={entry.set_text(value)}
    on.blur={entry.lose_focus()}
  />
}

view MarkText(mark: Mark) {
  if mark.points() is some(points) { <span class="points">{short(points)}</span> }
  match mark {
    :missing => <abbr class="tag missing" title="Missing">"M"</abbr>
    :excused => <abbr class="tag excused" title="Excused">"E"</abbr>
    :late(_) => <abbr class="tag late" title="Late">"L"</abbr>
    else => {}
  }
}

view Averages() {
  <tfoot>
    <tr>
      <th class="student" scope="row">"Class average"</th>
      <td class="grade">{percent_text(summary.class_average(gradebook.reports))}</td>
      for category in gradebook.book.categories {
        for position, work in category.assignments {
          <td class.opens-category={position == 0}>
            {percent_text(summary.assignment_average(category, work, gradebook.book.students))}
          </td>
        }
      }
    </tr>
  </tfoot>
}
