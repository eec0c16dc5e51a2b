// The numbers that a teacher enters. They're exact decimals, so no grade depends on how a float
// happens to round.

pub type Amount = Decimal(2)

// The upper limit keeps the products in drops.stet and grading.stet within their types.
pub type Points = Amount where 0 <= it <= 10_000, "Enter from 0 to 10,000 points."
pub type Possible = Amount where 0 < it <= 10_000, "Enter more than 0 points, and up to 10,000."
pub type Weight = Amount where 0 <= it <= 100, "Enter a weight from 0 to 100."
pub type WholePercent = Int where 0 <= it <= 100, "Enter a whole percentage from 0 to 100."

// The most that a Points or a Possible can be, in hundredths.
pub const most_hundredths = 1_000_000

// A grade as it's shown. Extra credit can take it past 100.
pub type Percent = Decimal(1)

// A percentage of an assignment's points, rounded up to a score that could be entered.
pub fn points_for(score: WholePercent, possible: Possible) -> Points {
  claim 0 <= result.units * 100 - possible.units * score < 100

  Amount.units((possible.units * score).ceil_div(100))
}

// Writes an amount without needless zeros, as in "8" or "8.5".
pub fn short(amount: Amount) -> Text {
  text = "{amount}"
  text.strip_suffix(".00") else text.strip_suffix("0") else text
}

expect [short(0), short(100), short(8.5), short(8.05)] == ["0", "100", "8.5", "8.05"]
