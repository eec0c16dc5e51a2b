// The selected student's grade, where it comes from, and where it could go.
import icons { Icon }
import ../rules/missing_work
import ../state/cursor
import ../state/dialogs
import ../state/gradebook
import ../state/preview
import ./breakdown { Breakdown }
import ./forecasts { Forecasts }

pub view StudentPanel() {
  student = cursor.student else return
  report = gradebook.reports[cursor.cell.line]
  (categories, scale) = (gradebook.book.categories, gradebook.book.scale)
  missing = missing_work.missing(categories, student).size

  <aside aria-label="Selected student">
    <header>
      if report.percent is some(percent) {
        <span class="seal" data-letter={scale.name_for(percent)}>{scale.name_for(percent)}</span>
      }
      <hgroup>
        <h2>{student.name}</h2>
        <p id="standing">
          if report.percent is some(percent) {
            <b>"{percent}%"</b>" in the course"
          } else {
            "No grade yet"
          }
          if missing > 0 { " · " <span class="danger">"{missing} missing"</span> }
        </p>
      </hgroup>
      <button
        class="ghost icon"
        aria-label="Edit {student.name}"
        data-tip="Rename or remove"
        on.click={dialogs.open(:edit_student(student.id))}
      >
        <Icon name={icons.pencil}/>
      </button>
    </header>
    <button class="small" on.click={preview.open()}>
      <Icon name={icons.file_text}/>"Progress report"
    </button>
    <Forecasts
      categories={categories}
      scale={scale}
      student={student}
      grade={report.percent}
      reader={:teacher}
    />
    <Breakdown categories={categories} student={student} report={report}/>
  </aside>
}
