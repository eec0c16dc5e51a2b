// The preview of progress reports, which covers the whole window.
import icons { Icon }
import locale
import time
import widgets/dialog
import widgets/shortcuts
import ../rules/course { Student }
import ../state/commands
import ../state/dialogs
import ../state/gradebook
import ../state/preview { Choice }
import ./progress_report { ProgressReport }

pub view ReportPreview() {
  var date = today()
  var listener = shortcuts.Listener()

  task keep_the_date {
    loop {
      await sleep(1m)
      @date = today()
    }
  }

  fn press(event: KeyEvent) {
    steps = commands.all.filter(it => it.id is :undo | :redo)
    if @listener.press(event, steps) is some(chosen) { commands.run(chosen) }
  }

  <dialog.Dialog
    class="preview"
    aria-label="Progress reports"
    on.close={preview.close()}
    on.keydown={press(event)}
  >
    <header>
      <h2>"Progress reports"</h2>
      <Choices/>
      if not preview.reports.is_empty() {
        <button class="primary" on.click={Window.print()}>
          <Icon name={icons.printer}/>"Print"
        </button>
      }
      <button on.click={preview.close()}>"Close"</button>
    </header>
    <div class="reports" role="region" aria-label="Reports" tabindex="0" autofocus>
      if preview.reports.is_empty() {
        <p class="empty">"Nobody fits, so there's nothing to print."</p>
      }
      for report in preview.reports key report.student.id {
        <div class="paper">
          <CommentButton student={report.student}/>
          <ProgressReport report={report} date={@date}/>
        </div>
      }
    </div>
  </dialog.Dialog>
}

view Choices() {
  <select aria-label="Reports for" value={preview.choice} on.change={preview.choose(value)}>
    for it in Choice.all { <option value={it.name}>{it.label}</option> }
  </select>
  if preview.choice == :below {
    <select
      aria-label="Below the letter"
      value={preview.letter?.name else ""}
      on.change={preview.choose_letter(value)}
    >
      for it in gradebook.book.scale.letters { <option value={it.name}>{it.name}</option> }
    </select>
  }
  <span class="muted" role="status">{preview.reports.size.with_noun("report", "reports")}</span>
}

view CommentButton(student: Student) {
  label = if student.comment is none { "Add a comment" } else { "Edit the comment" }

  <button
    class="small"
    aria-label="{label} for {student.name}"
    on.click={dialogs.open(:comment(student.id))}
  >
    <Icon name={icons.pencil}/>{label}
  </button>
}

fn today() -> time.Date {
  locale.local_date(Clock.now()) else panic("a browser knows its own zone")
}
