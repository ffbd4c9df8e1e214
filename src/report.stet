// The table of constants, and the lines below it.

import unicode
import ./band { Band }
import ./calibration { Constant }
import ./curve { Counts, Worst }
import ./decimal { Decimal }
import ./exact
import ./number { Amount, Number }
import ./trim { Trimmed }

// The worst error is shown to this many digits.
const error_digits = 6

// Below the heading, each constant has one row, in order, with its power and both its texts.
spec fn are_rows_of(rows: [List<Text>], given: [Constant], kept: [Number]) -> Bool {
  rows.size == given.size + 1
    and given.size == kept.size
    and rows[0] == ["constant", "term", "given", "digits", "trimmed", "digits"]
    and every power, constant in given {
      row = rows[power + 1]
      row.size == 6
        and row[0] == constant.name
        and row[1] == (if power == 0 { "1" } else if power == 1 { "x" } else { "x^{power}" })
        and row[2] == constant.number.text
        and row[4] == kept[power].text
    }
}

pub fn text(given: [Constant], trimmed: Trimmed, band: Band) -> Text {
  require given.size == trimmed.constants.size

  // Nothing can be reported unless it keeps the rules, for these very constants and this band.
  proved require identical(band.given, given.map(constant => constant.number))
  proved require trim.keeps_rules(trimmed, band)

  // The text is the table of those constants, then that budget and range, and the worst error.
  claim any unicode.format_table(rows, _) returned table {
    are_rows_of(rows, given, trimmed.constants)
      and result.bytes
        == table.bytes
          + "\n{digits_line(given, trimmed.constants)}\n".bytes
          + "Budget:       {band.budget.text} at every raw count ".bytes
          + "from {band.counts.first} to {band.counts.last}\n".bytes
          + error_lines(trimmed, band).bytes
  }

  rows = rows_of(given, trimmed.constants)
  Counts { first, last } = band.counts
  """
    {unicode.format_table(rows, [:left, :left, :left, :right, :left, :right])}
    {digits_line(given, trimmed.constants)}
    Budget:       {band.budget.text} at every raw count from {first} to {last}
    {error_lines(trimmed, band)}
    """
}

fn error_lines(trimmed: Trimmed, band: Band) -> Text {
  // Each error stands by its own label.
  spec first = "Worst error:  {worst_text(trimmed.worst, band.budget)}\n".bytes
  claim result.bytes == match trimmed.untrimmed {
    some(untrimmed) => first
      + "Arithmetic:   {band.arithmetic.label}\n".bytes
      + "Untrimmed:    {worst_text(untrimmed, band.budget)}\n".bytes
    none => first
  }

  var lines = "Worst error:  {worst_text(trimmed.worst, band.budget)}\n"
  if trimmed.untrimmed is some(untrimmed) {
    lines.add("Arithmetic:   {band.arithmetic.label}\n")
    lines.add("Untrimmed:    {worst_text(untrimmed, band.budget)}\n")
  }

  lines
}

fn worst_text(worst: Worst, budget: Amount) -> Text {
  claim any error_text(error, _) returned shown {
    identical(exact.nearest_float(worst.error), some(error))
      and result == "{shown} at raw count {worst.count}"
  }

  error = exact.nearest_float(worst.error) else panic("the error is within a finite budget")
  "{error_text(error, budget.value)} at raw count {worst.count}"
}

fn rows_of(given: [Constant], kept: [Number]) -> List<List<Text>> {
  require given.size == kept.size
  claim are_rows_of(result, given, kept)

  var rows: List<List<Text>> = [["constant", "term", "given", "digits", "trimmed", "digits"]]
  for power, Constant { name, number, .. } in given {
    short = kept[power]
    rows.push([name, term(power), number.text, "{number.digits()}", short.text, "{short.digits()}"])
  }

  rows
}

fn digits_line(given: [Constant], kept: [Number]) -> Text {
  digits_given = given.sum(constant => constant.number.digits())
  "Digits:       {digits_given} given, {kept.sum(number => number.digits())} kept"
}

table term(power: Size) -> Text {
  0    => "1"
  1    => "x"
  else => "x^{power}"
}

// Shows more digits if rounding would make an error that's within the budget look as if it weren't.
fn error_text(error: F64, budget: F64) -> Text {
  full = Decimal.of(error)
  for length in error_digits..full.length() {
    rounded = full.nearest(length).text()
    if rounded.to_float() is some(shown) and shown <= budget { return rounded }
  }

  full.text()
}

expect error_text(0.0, 0.0) == "0"
expect error_text(0.050000000000000044, 0.1) == "0.05"
expect error_text(0.000012345678, 0.1) == "1.23457e-5"
expect error_text(0.12345666, 0.12345669) == "0.12345666"
expect error_text(F64.max_value(), F64.max_value()) == "1.79769e308"

test "an error is shown to within half of its sixth digit, and never above the budget" (
  value: F64,
) {
  if not value.is_finite() { return }
  error = value.abs()
  shown = error_text(error, error).to_float() else panic("an error is shown as a number")
  expect shown <= error and error - shown <= error * 5.0001e-6
}
