// The selected student's grade, where it comes from, and where it could go.
import icons { Icon }
import ../rules/letters { Scale }
import ../rules/numbers { Percent, WholePercent }
import ../rules/outlook { Outlook }
import ../state/cursor
import ../state/dialogs
import ../state/gradebook
import ../state/preview
import ./breakdown { Breakdown }
import ./cautions { Assumptions }
import ./goal { Goal }
import ./missing_list { MissingList }
import ./what_if { WhatIf }

pub view StudentPanel() {
  live ahead = if cursor.student is some(it) {
    outlook.outlook(gradebook.book.categories, it)
  } else {
    none
  }

  student = cursor.student else return
  report = gradebook.reports[cursor.cell.line]
  scale = gradebook.book.scale
  missing = gradebook.assignments.count(work => student.mark(work.id) is :missing)

  <aside aria-label="Selected student">
    <header>
      if report.percent is some(percent) {
        <span class="seal" data-letter={scale.name_for(percent)}>{scale.name_for(percent)}</span>
      }
      <hgroup>
        <h2>{student.name}</h2>
        <p id="standing">
          if report.percent is some(percent) {
            <b>"{percent}%"</b>" in the course"
          } else {
            "No grade yet"
          }
          if missing > 0 { " · " <span class="danger">"{missing} missing"</span> }
        </p>
      </hgroup>
      <button
        class="ghost icon"
        aria-label="Edit {student.name}"
        data-tip="Rename or remove"
        on.click={dialogs.open(:edit_student(student.id))}
      >
        <Icon name={icons.pencil}/>
      </button>
    </header>
    <button class="small" on.click={preview.open()}>
      <Icon name={icons.file_text}/>"Progress report"
    </button>
    if report.percent is some(percent) {
      <Goal
        id="goal"
        grade={percent}
        scale={scale}
        categories={gradebook.book.categories}
        student={student}
        ahead={@ahead}
      />
    }
    <MissingList
      categories={gradebook.book.categories}
      scale={scale}
      student={student}
      grade={report.percent}
    />
    if @ahead is not none or missing > 0 { <Assumptions/> }
    if @ahead is some(ahead) {
      <WhatIf
        key={student.id}
        ahead={ahead}
        scale={scale}
        suggested={goal_score(report.percent, scale, ahead) else 100}
      />
    }
    <Breakdown categories={gradebook.book.categories} student={student} report={report}/>
  </aside>
}

fn goal_score(percent: Percent?, scale: Scale, ahead: Outlook) -> WholePercent? {
  grade = try percent
  ahead.needed((try (scale.next(grade) else scale.reached(grade))).cutoff)
}
