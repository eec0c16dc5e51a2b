// Points possible and weights, as they're typed in a form. They're floats there, since a field
// that's tied to an Amount would show 5 as "5.00".
import ../rules/numbers { Amount, Possible, Weight }

pub type TypedPossible = F64
  where as_possible(it) is not none, "Enter from 0.01 to 10000 points, with up to two decimals."

pub type TypedWeight = F64
  where as_weight(it) is not none, "Enter a weight from 0 to 100, with up to two decimals."

pub fn as_possible(typed: F64) -> Possible? { Possible.of(try exact(typed)) }

pub fn as_weight(typed: F64) -> Weight? { Weight.of(try exact(typed)) }

// A float prints as the shortest decimal that gives it, so this rounds nothing.
fn exact(typed: F64) -> Amount? { Amount.read("{typed}") }

test "every number of points and every weight comes back from its field exactly" {
  for units in 0..=1_000_000 {
    amount = Amount.units(units)
    if units > 0 { expect as_possible(F64(amount)) == amount }
    if units <= 10_000 { expect as_weight(F64(amount)) == amount }
  }
}
