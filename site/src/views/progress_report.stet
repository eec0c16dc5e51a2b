// One student's report, for a parent who has never seen the grid. It reads none of the page's
// state.
import locale
import time
import ../rules/letters { Scale }
import ../rules/progress { Progress }
import ./forecasts { Forecasts }
import ./report_scores { ReportScores }

pub view ProgressReport(report: Progress, date: time.Date) {
  <article class="report" aria-label="Report for {report.student.name}">
    <header>
      <div>
        <h2>{report.student.name}</h2>
        <p>"Progress report · {report.class_name} · {locale.date(date, style: :long)}"</p>
      </div>
      <p class="course-grade">
        if report.grades.percent is some(percent) {
          "Course grade so far " <b>"{percent}% {report.scale.name_for(percent)}"</b>
        } else {
          <b>"No grade yet"</b>
        }
      </p>
    </header>
    <p class="scale">"Letter scale: {describe_scale(report.scale)}"</p>
    if report.student.comment is some(comment) {
      <section class="comment"><h3>"Teacher's comment"</h3><p>{comment}</p></section>
    }
    <div class="halves">
      <ReportScores report={report}/>
      <div class="forecasts">
        <Forecasts
          categories={report.categories}
          scale={report.scale}
          student={report.student}
          grade={report.grades.percent}
          reader={:parent}
        />
      </div>
    </div>
  </article>
}

fn describe_scale(scale: Scale) -> Text {
  passing = scale.letters.map(it => "{it.name} from {it.cutoff}%, ").join("")
  "{passing}and {letters.failing} below that."
}
