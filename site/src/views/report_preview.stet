// The preview of progress reports, which covers the whole window.
import locale
import time
import widgets/dialog
import ../state/preview
import ./progress_report { ProgressReport }

pub view ReportPreview() {
  var date = today()

  task keep_the_date {
    loop {
      await sleep(1m)
      @date = today()
    }
  }

  <dialog.Dialog class="preview" aria-label="Progress reports" on.close={preview.close()}>
    <header>
      <h2>"Progress reports"</h2>
      <button on.click={preview.close()}>"Close"</button>
    </header>
    <div class="reports" role="region" aria-label="Reports" tabindex="0" autofocus>
      if preview.reports.is_empty() {
        <p class="empty" role="status">"Nobody fits, so there's nothing to print."</p>
      }
      for report in preview.reports key report.student.id {
        <div class="paper"><ProgressReport report={report} date={@date}/></div>
      }
    </div>
  </dialog.Dialog>
}

fn today() -> time.Date {
  locale.local_date(Clock.now()) else panic("a browser knows its own zone")
}
