// What one cell of the gradebook holds, what that's worth, and how it's typed.
import decimal
import json { Json }
import unicode
import ./course { Assignment, Category }
import ./numbers { Amount, Points, points_for, short }

// Work that's `late(none)` has been handed in, and is waiting for its score.
pub type Mark = ungraded | excused | missing | scored(Points) | late(Points?)
pub Mark is Json

// The points that a mark counts for, or none if it's left out of the grade. Missing work gets a
// percentage of the points possible, with a part of a hundredth going to the student. That's a
// floor under every score, so handing work in never costs anything.
pub fn Mark.earned(self, category: Category, work: Assignment) -> Points? {
  spec least = (work.possible.units * category.missing_percent).ceil_div(100)
  claim (result is none) == (self is :ungraded | :excused | :late(none))
  claim if self is :missing {
    result is some(given) and given.units == least <= work.possible.units
  }

  claim if @after_penalty(category) is some(left) { result?.units == max(left.units, least) }
  claim if category.missing_percent == 0 {
    result == if self is :missing { 0 } else { @after_penalty(category) }
  }

  floor = points_for(category.missing_percent, work.possible)
  if self is :missing { floor } else { max(try @after_penalty(category), floor) }
}

// The score that's left after any late penalty. A part of a hundredth goes to the student.
pub fn Mark.after_penalty(self, category: Category) -> Points? {
  claim (result is none) == (@points() is none)
  claim if self is :scored(points) { result == points }
  claim if self is :late(some(points)) and result is some(left) {
    0 <= left.units * 100 - points.units * (100 - category.late_penalty) < 100 and left <= points
  }

  match self {
    :scored(points) => points
    :late(some(points)) =>
      Amount.units((points.units * (100 - category.late_penalty)).ceil_div(100))
    else => none
  }
}

// How far the score is above the points possible, before any penalty, or none if it isn't.
pub fn Mark.extra_credit(self, work: Assignment) -> Amount? {
  points = try @points()
  if points > work.possible { points - work.possible } else { none }
}

// The score as the teacher gave it, before any penalty.
pub fn Mark.points(self) -> Points? {
  claim every points: Points {
    (result == points) == (self == :scored(points) or self == :late(points))
  }

  match self {
    :scored(points) | :late(some(points)) => points
    else => none
  }
}

// Whether the work is still to get a score. Missing work isn't, since it already counts.
pub fn Mark.is_remaining(self) -> Bool { self is :ungraded | :late(none) }

// Gives the work a score. If it was late, it still is.
pub fn Mark.with_points(self, points: Points) -> Mark {
  if self is :late(_) { :late(points) } else { :scored(points) }
}

// What this mark becomes when another is typed over it. A plain score leaves late work late.
pub fn Mark.typed_over(self, typed: Mark) -> Mark {
  claim if self is :late(_) and typed is :scored(points) {
    result == :late(points)
  } else {
    result == typed
  }

  if typed is :scored(points) { @with_points(points) } else { typed }
}

// Marks the work as late or as on time, and keeps its score. Late work has been handed in, so it's
// no longer missing or excused, and it doesn't go back to that when it's made on time.
pub fn Mark.with_lateness(self, is_late: Bool) -> Mark {
  claim result.points() == @points() and (result is :late(_)) == is_late
  claim if not is_late and self is :late(none) { result is :ungraded }
  claim if not is_late and self is not :late(_) { result == self }

  match self {
    _ if is_late => :late(@points())
    :late(some(points)) => :scored(points)
    :late(none) => :ungraded
    else => self
  }
}

// The mark as it's typed.
pub fn Mark.text(self) -> Text {
  match self {
    :ungraded => ""
    :excused => "E"
    :missing => "M"
    :scored(points) => short(points)
    :late(some(points)) => "{short(points)}L"
    :late(none) => "L"
  }
}

// Reads a typed or pasted cell, such as "8.5", "8.5L", "M" or "excused".
pub fn parse(text: Str) -> Mark? {
  entry = unicode.trim(text).lower_ascii()
  match entry {
    "" => :ungraded
    "e" | "ex" | "excused" => :excused
    "m" | "missing" => :missing
    "l" | "late" => :late(none)
    else => {
      score = entry.strip_suffix("l") else return :scored(try parse_points(entry))
      :late(some(try parse_points(unicode.trim(score))))
    }
  }
}

// A comma may be the decimal mark. "1,000" could then mean either of two numbers, and is refused.
// So is "1e2", which is likelier to be a slip than an exponent.
fn parse_points(text: Str) -> Points? {
  if not text.bytes.all(byte => byte is '0'..='9' | '.' | ',') { return none }
  if text.cut(',').1 is some(fraction) and fraction.size > 2 { return none }
  Points.of(Amount.units(try decimal.read_entered(text.replace(",", "."), 2)))
}
