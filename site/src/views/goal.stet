// The score that a student needs on the remaining work to reach the next letter, and the score that
// they'd need if they handed in their missing work too.
import ../rules/forecast { Forecast, Keeping, Missing, Target }
import ../rules/numbers { WholePercent, points_for, short }
import ./cautions { LeftOut }
import ./figures { LetterBadge }

pub view Goal(forecast: Forecast, ...section) {
  if forecast.grade is none { return }

  <section class="goal" ...>
    if forecast.ahead is none { <NothingRemains forecast={forecast}/> }
    if forecast.first is some(target) {
      <Answer target={target}/>
      if target.is_held { <p class="aside">"There's no higher letter."</p> }
    }
    if forecast.keeping is some(keeping) {
      <p class="aside">{describe_keeping(keeping, forecast.is_partial())}</p>
    }
    if forecast.second is some(target) { <div class="second"><Answer target={target}/></div> }
    <LeftOut categories={forecast.left_out}/>
  </section>
}

view NothingRemains(forecast: Forecast) {
  if forecast.missing is some(missing) {
    <p>"{label(missing)}, nothing that counts is waiting for a score."</p>
  } else if forecast.is_partial() {
    <p>"Nothing that counts is waiting for a score yet."</p>
  } else {
    <p>"No work remains that could change this grade."</p>
  }
  <small class="hint">
    "Add the assignments that are still to come, and this shows the score needed."
  </small>
}

view Answer(target: Target) {
  verb = if target.is_held { "keep" } else { "reach" }
  letter = target.letter

  <h3>"To {verb} " <LetterBadge name={letter.name}/> <small>" at {letter.cutoff}%"</small></h3>
  if target.missing is some(missing) { <p>"{label(missing)}:"</p> }
  if target.needed() is some(score) {
    <Needed score={score} target={target}/>
  } else {
    <OutOfReach target={target}/>
  }
}

view Needed(score: WholePercent, target: Target) {
  count = target.ahead.remaining.size

  <p class="answer">
    <strong>"{score}% "</strong>
    match count {
      1 if target.missing == :handed_in => "on the missing assignment"
      _ if target.missing == :handed_in => "on each of the {count} assignments missing or left"
      1 if target.is_partial => "on the one assignment left so far"
      1 => "on the last assignment"
      else => "on each of the {count} assignments left"
    }
  </p>
  <ul>
    for work in target.ahead.remaining {
      <li>
        <span>"{work.name} "</span>
        <b>
          {short(points_for(score, work.possible))}<small>"/{short(work.possible)}"</small>
        </b>
      </li>
    }
  </ul>
}

view OutOfReach(target: Target) {
  scored = if target.missing == :handed_in { "missing and remaining" } else { "remaining" }

  <p class="answer">
    <strong class="words">
      if target.is_partial { "Not in reach yet" } else { "Out of reach" }
    </strong>
  </p>
  <p>"Full marks on the {scored} work would make {target.ahead.grades[100]}%."</p>
}

table label(missing: Missing) -> Str {
  :at_zero     => "With missing work left at zero"
  :with_credit => "With missing work not handed in"
  :handed_in   => "With missing work handed in late"
}

fn describe_keeping(keeping: Keeping, is_partial: Bool) -> Text {
  name = keeping.letter.name
  match keeping.needed {
    _ if keeping.is_safe => "The {name} is safe, even with zeros on what's left."
    some(0) if is_partial => "Keeping the {name} takes 0% on the work added so far."
    some(0) => "Keeping the {name} takes 0%, if none of what's left is excused or stays ungraded."
    some(score) => "Keeping the {name} takes {score}%."
    none => "Even that wouldn't keep the {name}."
  }
}
