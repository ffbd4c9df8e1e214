// The table of constants, and the lines below it.

import unicode
import ./calibration { Constant }
import ./curve { Counts }
import ./exact
import ./number { Number }
import ./spelling { Scaled }
import ./trim { Trimmed }

// The worst error is shown to this many digits.
const error_digits = 6

pub fn text(given: [Constant], trimmed: Trimmed, counts: Counts, budget: Number) -> Text {
  require given.size == trimmed.constants.size

  var rows: List<List<Text>> = [["constant", "term", "given", "digits", "trimmed", "digits"]]
  for power, Constant { name, number } in given {
    kept = trimmed.constants[power]
    rows.push([name, term(power), number.text, "{number.digits()}", kept.text, "{kept.digits()}"])
  }

  digits_given = given.sum(constant => constant.number.digits())
  digits_kept = trimmed.constants.sum(kept => kept.digits())
  error = exact.nearest_float(trimmed.worst.error) else panic("the error is within a finite budget")
  """
    {unicode.format_table(rows, [:left, :left, :left, :right, :left, :right])}
    Digits:       {digits_given} given, {digits_kept} kept
    Budget:       {budget.text} at every raw count from {counts.first} to {counts.last}
    Worst error:  {error_text(error, budget.value)} at raw count {trimmed.worst.count}

    """
}

table term(power: Size) -> Text {
  0    => "1"
  1    => "x"
  else => "x^{power}"
}

// Shows more digits if rounding would make an error that's within the budget look as if it weren't.
fn error_text(error: F64, budget: F64) -> Text {
  full = Scaled.of(error)
  for length in error_digits..full.length() {
    rounded = full.nearest(length)
    if F64.from_decimal(rounded.digits, rounded.exponent) <= budget { return rounded.text() }
  }

  full.text()
}

expect error_text(0.0, 0.0) == "0"
expect error_text(0.050000000000000044, 0.1) == "0.05"
expect error_text(0.000012345678, 0.1) == "1.23457e-5"
expect error_text(0.12345666, 0.12345669) == "0.12345666"
expect error_text(F64.max_value(), F64.max_value()) == "1.79769e308"

test "an error is shown to within half of its sixth digit, and never above the budget" (
  value: F64,
) {
  if not value.is_finite() { return }
  error = value.abs()
  shown = error_text(error, error).to_float() else panic("an error is shown as a number")
  expect shown <= error and error - shown <= error * 5.0001e-6
}
