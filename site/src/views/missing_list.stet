// A student's missing work, and the grade that handing it in would give.
import ../rules/forecast { Forecast }
import ../rules/letters { Scale }
import ../rules/numbers { Percent }
import ./cautions { LeftOut }
import ./figures { LetterBadge }

pub view MissingList(forecast: Forecast, scale: Scale) {
  (worths, grade) = (forecast.worths, forecast.grade)

  if worths.is_empty() { return }

  <section class="missing-list">
    <h3>"Missing work"</h3>
    <small>
      "The course grade if just that one were handed in for full marks. It would count as late."
    </small>
    <ul>
      for at, it in worths key at {
        <li><Outcome name={it.work.name} grade={it.grade} was={grade} scale={scale}/></li>
      }
      if worths.size > 1 {
        <li class="together">
          <Outcome
            name={if worths.size == 2 { "Both together" } else { "All {worths.size} together" }}
            grade={forecast.together}
            was={grade}
            scale={scale}
          />
        </li>
      }
    </ul>
    <LeftOut categories={forecast.left_out}/>
  </section>
}

view Outcome(name: Str, grade: Percent?, was: Percent?, scale: Scale) {
  <span>
    "{name} "
    if grade == was { <small>"wouldn't change the grade "</small> }
  </span>
  if grade is some(it) { <b>"{it}% " <LetterBadge name={scale.name_for(it)}/></b> }
}
