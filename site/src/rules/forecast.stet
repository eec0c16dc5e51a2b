// Gathers the forecasts for one student, for the panel and for a report alike. The views only put
// them into words.
import ./course { Category, Student }
import ./letters { Letter, Scale }
import ./missing_work { Worth }
import ./numbers { Percent, WholePercent }
import ./outlook { Outlook }

// The teacher reads the panel, and a parent reads a report.
pub type Reader = teacher | parent

// What a score needed supposes of the missing work.
pub type Missing = at_zero | with_credit | handed_in

// A letter to aim for, and the outlook that gives the score needed for it. `missing` is none if no
// missing work has weight. A target is partial if it leaves out a category, and then it mustn't
// sound final.
pub data Target {
  letter: Letter,
  is_held: Bool,
  ahead: Outlook,
  missing: Missing?,
  is_partial: Bool,
}

pub fn Target.needed(self) -> WholePercent? { @ahead.needed(@letter.cutoff) }

// What it takes to keep the student's letter, while they aim for the next.
pub data Keeping { letter: Letter, is_safe: Bool, needed: WholePercent? }

pub data Forecast {
  grade: Percent?,
  // This is none if no work remains, or if the reader is shown nothing about it.
  ahead: Outlook?,
  missing: Missing?,
  left_out: List<Category>,
  // The grade with each missing assignment handed in, and with all of them if there are several.
  worths: List<Worth>,
  together: Percent?,
  // The first score needed leaves the missing work as it is, and the second has it handed in.
  first: Target? = none,
  second: Target? = none,
  keeping: Keeping? = none,
}

// `grade` is the course grade that the student has now.
pub fn Forecast.new(
  categories: [Category],
  scale: Scale,
  student: Student,
  grade: Percent?,
  reader: Reader,
) -> Forecast {
  // With no grade there's no letter to aim for, but the teacher can still try scores on the slider.
  looks_ahead = grade is not none or reader == :teacher
  worths = missing_work.each_alone(categories, student)
  var made = Forecast {
    grade,
    ahead: if looks_ahead { outlook.outlook(categories, student) } else { none },
    missing: left_as_it_is(categories, student),
    left_out: outlook.left_out(categories),
    together: if worths.size > 1 { missing_work.all_together(categories, student) } else { none },
    worths,
  }

  // The aim is to reach the next letter, or else to keep the top one.
  percent = grade else return made
  (next, current) = (scale.next(percent), scale.reached(percent))
  letter = next else current else return made
  (is_held, is_partial) = (next is none, made.is_partial())
  if made.ahead is some(ahead) {
    made.first = Target { letter, is_held, ahead, missing: made.missing, is_partial }
    if not is_held and current is some(it) {
      is_safe = outlook.is_safe(categories, student, it.cutoff)
      made.keeping = Keeping { letter: it, is_safe, needed: ahead.needed(it.cutoff) }
    }
  }

  if not is_held and missing_work.outlook_if_handed_in(categories, student) is some(ahead) {
    made.second = Target { letter, is_held, ahead, missing: :handed_in, is_partial }
  }

  made
}

pub fn Forecast.is_partial(self) -> Bool { not @left_out.is_empty() }

// Whether it foretells anything, and so takes something for granted.
pub fn Forecast.has_assumptions(self) -> Bool { @ahead is not none or not @worths.is_empty() }

fn left_as_it_is(categories: [Category], student: Student) -> Missing? {
  if not missing_work.has_weight(categories, student) { return none }
  if missing_work.has_credit(categories, student) { :with_credit } else { :at_zero }
}
