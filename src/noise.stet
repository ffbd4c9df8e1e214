// Trims a curve with a fit's leftover noise at 0, as far as the budget allows.

import big { Integer }
import ./band { Band }
import ./shorten { Start }
import ./exact
import ./compensate
import ./hand
import ./judge { Judge }
import ./number { Number }
import ./terms

// The given constants, with `zero` at these powers.
pub fn with_zeros(given: [Number], powers: [Size], zero: Number) -> List<Number> {
  claim result.size == given.size and every power, constant in given {
    identical(result[power], if powers.has(power) { zero } else { constant })
  }

  List.filled_by(given.size, power => if powers.has(power) { zero } else { given[power] })
}

// Chooses a table with 0 at these powers. If they can't all be 0 within the budget, the smallest
// terms go first.
pub fn trim(
  judge: Judge,
  alternatives: [List<Number>],
  powers: [Size],
  effort: Size = compensate.max_effort,
) -> List<Number> {
  proved require judge.band.may_offer(alternatives) and may_be_zero(judge.band, powers)
  claim shorten.is_trimmed(result, judge.band, alternatives)
  claim if judge.band.arithmetic is :exact { judge.band.holds(result) }
  claim if powers.is_empty() {
    every shorten.table_from(_, offered, start) returned _ {
      is_usual(offered, start, judge.band, alternatives)
    }
  }

  claim any number.zero() returned zero {
    if judge.band.holds(with_zeros(judge.band.given, powers, zero)) {
      number.are_zero_at(result, powers)
    }
  }

  // Rule 9. Noise is kept only if the usual trimming was tried, and kept some too.
  claim number.are_zero_at(result, powers)
    or any shorten.table_from(_, offered, start) returned usual {
      is_usual(offered, start, judge.band, alternatives) and not number.are_zero_at(usual, powers)
    }

  zero = number.zero()
  whole = Start { constants: shorten.given_values(judge.band, alternatives), zeros: [] }
  if powers.is_empty() { return shorten.table_from(judge, alternatives, whole) }
  if find_start(judge, alternatives, powers, zero, effort) is some(start) {
    return shorten.table_from(judge, alternatives, start)
  }

  // That may have given up too soon. A hand table may still have all the zeros (rule 6), and so
  // may the table that a run without the option prints (rule 9).
  if hand.find(judge, powers, whole.constants) is some(constants) {
    return shorten.table_from(judge, alternatives, Start { constants, zeros: powers })
  }

  usual = shorten.table_from(judge, alternatives, whole)
  if are_zero(usual, powers) { return usual }

  var settled = Start { constants: usual, zeros: [] }
  for power in smallest_first(judge.band, powers) {
    zeros = copy settled.zeros + [power]
    if find_start(judge, alternatives, zeros, zero, effort) is some(start) {
      settled = start
    } else if are_zero(usual, zeros) {
      settled = Start { constants: usual, zeros }
    }
  }

  if settled.zeros.is_empty() { usual } else { shorten.table_from(judge, alternatives, settled) }
}

// This is how a run without noise is trimmed: with every spelling, and from the given values.
spec fn is_usual(
  offered: [List<Number>],
  start: Start,
  band: Band,
  alternatives: [List<Number>],
) -> Bool {
  identical(offered, alternatives)
    and start.zeros.is_empty()
    and shorten.are_given_values(start.constants, band, alternatives)
}

pub spec fn may_be_zero(band: Band, powers: [Size]) -> Bool {
  every power in powers { power < band.given.size and not terms.matters(band, power) }
}

fn are_zero(kept: [Number], powers: [Size]) -> Bool {
  require every power in powers { power < kept.size }
  claim result == number.are_zero_at(kept, powers)

  powers.all(power => kept[power].text == "0")
}

// Returns none if no spellings are found that keep the budget with 0 at all these powers.
fn find_start(
  judge: Judge,
  alternatives: [List<Number>],
  zeros: [Size],
  zero: Number,
  effort: Size,
) -> Start? {
  proved require judge.band.may_offer(alternatives) and may_be_zero(judge.band, zeros)
  proved require zero.text == "0" and zero.digits() == 0
  claim if judge.band.holds(with_zeros(judge.band.given, zeros, zero)) { result is not none }
  claim if result is some(start) { start.suits(judge.band) and start.zeros == zeros }

  whole = Start {
    constants: with_zeros(shorten.given_values(judge.band, alternatives), zeros, zero),
    zeros,
  }

  if judge.allows(with_zeros(judge.band.given, zeros, zero)) { return whole }

  Start { constants: try compensate.find(judge, whole.spellings(alternatives), effort), zeros }
}

// Leaves out a constant that was given as 0, which has no other spelling anyway.
fn smallest_first(band: Band, powers: [Size]) -> List<Size> {
  claim every power in result { powers.has(power) }

  var sorted = powers.filter(power => band.given[power].value != 0.0)
  sorted.sort_with((a, b) => term_size(band, a).compare(term_size(band, b)) < 0)
  sorted
}

fn term_size(band: Band, power: Size) -> Integer {
  exact.units(band.given[power].value).abs().mul(band.weight(power))
}

// Lists the powers whose constants are noise, apart from those whose terms matter (rule 3).
pub fn droppable_powers(band: Band, size: number.Amount) -> List<Size> {
  claim every power in result { power < band.given.size }
  claim every power, constant in band.given {
    result.has(power) == (constant.value.abs() < size.value and not terms.matters(band, power))
  }

  var powers = List<Size>()
  for power, constant in band.given {
    if constant.value.abs() < size.value and terms.may_drop(band, power) { powers.push(power) }
  }

  powers
}
