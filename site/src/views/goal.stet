// The score that a student needs on the remaining work, to reach the next letter.
import ../rules/course { Category }
import ../rules/letters { Letter, Scale }
import ../rules/numbers { Percent, WholePercent, short }
import ../rules/outlook { Outlook }
import ./cautions { LeftOut }
import ./figures { LetterBadge }

pub view Goal(grade: Percent, scale: Scale, categories: [Category], ahead: Outlook?) {
  is_partial = not outlook.left_out(categories).is_empty()

  <section id="goal">
    match (ahead, scale.next(grade), scale.reached(grade)) {
      (none, _, _) => {
        if is_partial {
          <p>"Nothing that counts is waiting for a score yet."</p>
        } else {
          <p>"No work remains that could change this grade."</p>
        }
        <small>
          "Add the assignments that are still to come, and this shows the score needed."
        </small>
      }
      (some(it), some(next), current) => {
        <Target verb="reach" letter={next} ahead={it} is_partial={is_partial}/>
        if current is some(letter) { <p class="aside">{keeping(letter, it, categories)}</p> }
      }
      (some(it), none, some(top)) => {
        <Target verb="keep" letter={top} ahead={it} is_partial={is_partial}/>
        <p class="aside">"There's no higher letter."</p>
      }
      else => {}
    }
    <LeftOut categories={categories}/>
  </section>
}

// A forecast is partial if it leaves out a category, and then it mustn't sound final.
view Target(verb: Str, letter: Letter, ahead: Outlook, is_partial: Bool) {
  <h3>"To {verb} " <LetterBadge name={letter.name}/> <small>" at {letter.cutoff}%"</small></h3>
  if ahead.needed(letter.cutoff) is some(score) {
    <Needed score={score} ahead={ahead} is_partial={is_partial}/>
  } else {
    <p class="answer">
      <strong class="words">
        if is_partial { "Not in reach yet" } else { "Out of reach" }
      </strong>
    </p>
    <p>"Full marks on the remaining work would make {ahead.grades[100]}%."</p>
  }
}

view Needed(score: WholePercent, ahead: Outlook, is_partial: Bool) {
  count = ahead.remaining.size

  <p class="answer">
    <strong>"{score}% "</strong>
    match count {
      1 if is_partial => "on the one assignment left so far"
      1 => "on the last assignment"
      else => "on each of the {count} assignments left"
    }
  </p>
  <ul>
    for work in ahead.remaining {
      <li>
        <span>"{work.name} "</span>
        <b>
          {short(outlook.points_for(score, work.possible))}<small>"/{short(work.possible)}"</small>
        </b>
      </li>
    }
  </ul>
}

fn keeping(letter: Letter, ahead: Outlook, categories: [Category]) -> Text {
  if ahead.is_safe(letter.cutoff, categories) {
    return "The {letter.name} is safe, even with zeros on what's left."
  }

  match ahead.needed(letter.cutoff) {
    some(0) => "Keeping the {letter.name} takes 0% on the work added so far."
    some(score) => "Keeping the {letter.name} takes {score}%."
    none => "Even that wouldn't keep the {letter.name}."
  }
}
