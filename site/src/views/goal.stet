// The score that a student needs on the remaining work to reach the next letter, and the score that
// they'd need if they handed in their missing work too.
import ../rules/course { Category, Student }
import ../rules/letters { Letter, Scale }
import ../rules/missing_work
import ../rules/numbers { Percent, WholePercent, points_for, short }
import ../rules/outlook { Outlook }
import ./cautions { LeftOut }
import ./figures { LetterBadge }

// What an answer does with the missing work.
table Missing | label: Str                         | scored: Str {
  has_none    | ""                                 | "remaining"
  at_zero     | "With missing work left at zero"   | "remaining"
  with_credit | "With missing work not handed in"  | "remaining"
  handed_in   | "With missing work handed in late" | "missing and remaining"
}

fn left_as_it_is(categories: [Category], student: Student) -> Missing {
  if not missing_work.has_weight(categories, student) { return :has_none }
  if missing_work.has_credit(categories, student) { :with_credit } else { :at_zero }
}

pub view Goal(
  grade: Percent,
  scale: Scale,
  categories: [Category],
  student: Student,
  ahead: Outlook?,
  ...section,
) {
  live if_handed_in = if scale.next(grade) is none {
    none
  } else {
    missing_work.outlook_if_handed_in(categories, student)
  }

  is_partial = not outlook.left_out(categories).is_empty()
  missing = left_as_it_is(categories, student)

  <section class="goal" ...>
    match (ahead, scale.next(grade), scale.reached(grade)) {
      (none, _, _) => {
        if missing != :has_none {
          <p>"{missing.label}, nothing that counts is waiting for a score."</p>
        } else if is_partial {
          <p>"Nothing that counts is waiting for a score yet."</p>
        } else {
          <p>"No work remains that could change this grade."</p>
        }
        <small class="hint">
          "Add the assignments that are still to come, and this shows the score needed."
        </small>
      }
      (some(it), some(next), current) => {
        <Target verb="reach" letter={next} ahead={it} missing={missing} is_partial={is_partial}/>
        if current is some(letter) {
          <p class="aside">{keeping(letter, it, categories, student)}</p>
        }
      }
      (some(it), none, some(top)) => {
        <Target verb="keep" letter={top} ahead={it} missing={missing} is_partial={is_partial}/>
        <p class="aside">"There's no higher letter."</p>
      }
      else => {}
    }
    if @if_handed_in is some(it) and scale.next(grade) is some(next) {
      <div class="second">
        <Target verb="reach" letter={next} ahead={it} missing={:handed_in} is_partial={is_partial}/>
      </div>
    }
    <LeftOut categories={categories}/>
  </section>
}

// A forecast is partial if it leaves out a category, and then it mustn't sound final.
view Target(verb: Str, letter: Letter, ahead: Outlook, missing: Missing, is_partial: Bool) {
  <h3>"To {verb} " <LetterBadge name={letter.name}/> <small>" at {letter.cutoff}%"</small></h3>
  if missing != :has_none { <p>"{missing.label}:"</p> }
  if ahead.needed(letter.cutoff) is some(score) {
    <Needed score={score} ahead={ahead} missing={missing} is_partial={is_partial}/>
  } else {
    <p class="answer">
      <strong class="words">
        if is_partial { "Not in reach yet" } else { "Out of reach" }
      </strong>
    </p>
    <p>"Full marks on the {missing.scored} work would make {ahead.grades[100]}%."</p>
  }
}

view Needed(score: WholePercent, ahead: Outlook, missing: Missing, is_partial: Bool) {
  count = ahead.remaining.size

  <p class="answer">
    <strong>"{score}% "</strong>
    match count {
      1 if missing == :handed_in => "on the missing assignment"
      _ if missing == :handed_in => "on each of the {count} assignments missing or left"
      1 if is_partial => "on the one assignment left so far"
      1 => "on the last assignment"
      else => "on each of the {count} assignments left"
    }
  </p>
  <ul>
    for work in ahead.remaining {
      <li>
        <span>"{work.name} "</span>
        <b>
          {short(points_for(score, work.possible))}<small>"/{short(work.possible)}"</small>
        </b>
      </li>
    }
  </ul>
}

fn keeping(letter: Letter, ahead: Outlook, categories: [Category], student: Student) -> Text {
  if outlook.is_safe(categories, student, letter.cutoff) {
    return "The {letter.name} is safe, even with zeros on what's left."
  }

  match ahead.needed(letter.cutoff) {
    some(0) if outlook.left_out(categories).is_empty() =>
      "Keeping the {letter.name} takes 0%, if none of what's left is excused or stays ungraded."
    some(0) => "Keeping the {letter.name} takes 0% on the work added so far."
    some(score) => "Keeping the {letter.name} takes {score}%."
    none => "Even that wouldn't keep the {letter.name}."
  }
}
