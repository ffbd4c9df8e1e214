// Trims a curve with a fit's leftover noise at 0, as far as the budget allows. The work here is to
// find a start that has the zeros, which shorten.stet then shortens like any other.

import big { Integer }
import ./band { Band }
import ./compensate
import ./exact
import ./hand
import ./judge { Judge }
import ./number { Amount, Number }
import ./shorten { Start }
import ./terms

// Lists the powers whose constants are noise, apart from those whose terms matter (rule 3).
pub fn droppable_powers(band: Band, size: Amount) -> List<Size> {
  claim every power in result { power < band.given.size }
  claim every power, constant in band.given {
    result.has(power) == (constant.value.abs() < size.value and not terms.matters(band, power))
  }

  var powers = List<Size>()
  for power, constant in band.given {
    if constant.value.abs() < size.value and terms.may_drop(band, power) { powers.push(power) }
  }

  powers
}

pub spec fn may_be_zero(band: Band, powers: [Size]) -> Bool {
  every power in powers { power < band.given.size and not terms.matters(band, power) }
}

// Chooses a table with 0 at these powers, or at as many of them as the budget allows. Only tests
// pass `effort`, which is explained at `compensate.max_effort`.
pub fn trim(
  judge: Judge,
  alternatives: [List<Number>],
  powers: [Size],
  effort: Size = compensate.max_effort,
) -> List<Number> {
  proved require judge.band.may_offer(alternatives) and may_be_zero(judge.band, powers)
  claim shorten.is_trimmed(result, judge.band, alternatives)
  claim if judge.band.arithmetic is :exact { judge.band.holds(result) }
  claim any number.zero() returned zero {
    if judge.band.holds(with_zeros(judge.band.given, powers, zero)) {
      number.are_zero_at(result, powers)
    }
  }

  // Rule 9. Noise is kept only if the usual table was worked out, and kept some too.
  claim if not number.are_zero_at(result, powers) {
    any shorten.usual_table(asked, offered) returned usual {
      identical(asked, judge)
        and identical(offered, alternatives)
        and not number.are_zero_at(usual, powers)
    }
  }

  if start_with_all_zeros(judge, alternatives, powers, effort) is some(start) {
    return shorten.table_from(judge, alternatives, start)
  }

  // That search can give up too soon, so the usual table may still have the zeros.
  usual = shorten.usual_table(judge, alternatives)
  if are_zero(usual, powers) { return usual }

  start = start_with_some_zeros(judge, alternatives, powers, usual, effort) else return usual
  shorten.table_from(judge, alternatives, start)
}

// A hand table may have the zeros where the search for roundings gave up (rule 6).
fn start_with_all_zeros(
  judge: Judge,
  alternatives: [List<Number>],
  zeros: [Size],
  effort: Size,
) -> Start? {
  proved require judge.band.may_offer(alternatives) and may_be_zero(judge.band, zeros)
  claim if result is some(start) { start.suits(judge.band) and start.zeros == zeros }
  claim any number.zero() returned zero {
    if judge.band.holds(with_zeros(judge.band.given, zeros, zero)) { result is not none }
  }

  if find_start(judge, alternatives, zeros, effort) is some(start) { return start }

  whole = shorten.given_values(judge.band, alternatives)
  Start { constants: try hand.find(judge, zeros, whole), zeros }
}

// Adds zeros one at a time, from the smallest term up, and skips any that there's no room for.
// Returns none if there's room for none of them.
fn start_with_some_zeros(
  judge: Judge,
  alternatives: [List<Number>],
  powers: [Size],
  usual: [Number],
  effort: Size,
) -> Start? {
  proved require judge.band.may_offer(alternatives) and may_be_zero(judge.band, powers)
  proved require judge.band.is_table(usual)
  claim if result is some(start) { start.suits(judge.band) }

  var settled = Start { constants: usual, zeros: [] }
  for power in smallest_first(judge.band, powers) {
    zeros = copy settled.zeros + [power]
    if find_start(judge, alternatives, zeros, effort) is some(start) {
      settled = start
    } else if are_zero(usual, zeros) {
      settled = Start { constants: usual, zeros }
    }
  }

  if settled.zeros.is_empty() { none } else { settled }
}

// Tries the given values with 0 at these powers, and then roundings that make up for those zeros.
fn find_start(judge: Judge, alternatives: [List<Number>], zeros: [Size], effort: Size) -> Start? {
  proved require judge.band.may_offer(alternatives) and may_be_zero(judge.band, zeros)
  claim if result is some(start) { start.suits(judge.band) and start.zeros == zeros }
  claim any number.zero() returned zero {
    if judge.band.holds(with_zeros(judge.band.given, zeros, zero)) { result is not none }
  }

  zero = number.zero()
  values = shorten.given_values(judge.band, alternatives)
  whole = Start { constants: with_zeros(values, zeros, zero), zeros }
  if judge.allows(with_zeros(judge.band.given, zeros, zero)) { return whole }

  Start { constants: try compensate.find(judge, whole.spellings(alternatives), effort), zeros }
}

// The given constants, with `zero` at these powers.
pub fn with_zeros(given: [Number], powers: [Size], zero: Number) -> List<Number> {
  claim result.size == given.size and every power, constant in given {
    identical(result[power], if powers.has(power) { zero } else { constant })
  }

  List.filled_by(given.size, power => if powers.has(power) { zero } else { given[power] })
}

fn are_zero(kept: [Number], powers: [Size]) -> Bool {
  require every power in powers { power < kept.size }
  claim result == number.are_zero_at(kept, powers)

  powers.all(power => kept[power].text == "0")
}

// Leaves out a constant that was given as 0, which has no other spelling anyway.
fn smallest_first(band: Band, powers: [Size]) -> List<Size> {
  claim every power in result { powers.has(power) }

  var sorted = powers.filter(power => band.given[power].value != 0.0)
  sorted.sort_with((a, b) => term_size(band, a).compare(term_size(band, b)) < 0)
  sorted
}

fn term_size(band: Band, power: Size) -> Integer {
  exact.units(band.given[power].value).abs().mul(band.weight(power))
}
