// The tables that rounding by hand gives, with every constant at one same number of digits. Their
// errors may cancel only when all are rounded at once, which the search can't see.

import ./band { Band }
import ./decimal { Decimal }
import ./judge { Judge }
import ./number { Number }
import ./terms

// Returns the shortest hand table, with 0 at these powers, that keeps the budget and every term
// that matters. Returns none if there's none with fewer digits than `rival`.
pub fn find(judge: Judge, zeros: [Size], rival: [Number]) -> List<Number>? {
  claim if result is some(found) {
    judge.band.holds(found) and judge.band.is_table(found) and number.are_zero_at(found, zeros)
  }

  band = judge.band
  digits = number.total_digits(rival)
  written = band.given.map(constant => Decimal.as_written(constant))
  longest = written.map(each => each.length()).max() else 0

  // If one more digit changes a constant, that constant then has `length` digits. So the tables
  // only grow, and no new one past this range is short enough.
  for length in 1..=min(longest, digits) {
    rounded = table_at(band.given, written, zeros, length) else continue
    if number.total_digits(rounded) >= digits { return none }
    if keeps_terms(band, rounded) and judge.allows(rounded) { return rounded }
  }

  none
}

// Returns none if a constant is rounded up past the largest double.
fn table_at(given: [Number], written: [Decimal], zeros: [Size], length: Size) -> List<Number>? {
  claim if result is some(found) {
    found.size == given.size
      and number.are_zero_at(found, zeros)
      and every power, each in found { each.text.size <= given[power].text.size }
  }

  var rounded = List<Number>()
  for power, constant in given {
    rounded.push(
      if zeros.has(power) {
        number.zero()
      } else {
        try spell(written[power].nearest(length), constant)
      }
    )
  }

  rounded
}

// A constant whose rounding would take more keys stays as given.
fn spell(rounded: Decimal, given: Number) -> Number? {
  claim if result is some(found) { found.text.size <= given.text.size }

  decimal.read_back(rounded.text_within(given.text.size) else return given)
}

fn keeps_terms(band: Band, kept: [Number]) -> Bool {
  require kept.size == band.given.size
  claim if result { terms.are_kept(band, kept) }

  for power, spelling in kept {
    if terms.is_lost(band, power, spelling) { return false }
  }

  true
}
