// Sets a fit's leftover noise to 0 ahead of the search, as far as the budget allows.

import big { Integer }
import ./band { Band }
import ./choice { Start }
import ./exact
import ./fit
import ./hand
import ./number { Number }

// The given constants, with `zero` at these powers.
pub fn with_zeros(given: [Number], powers: [Size], zero: Number) -> List<Number> {
  claim result.size == given.size and every power, constant in given {
    identical(result[power], if powers.has(power) { zero } else { constant })
  }

  List.filled_by(given.size, power => if powers.has(power) { zero } else { given[power] })
}

// Chooses a table with 0 at these powers. If they can't all be 0 within the budget, the smallest
// terms go first. Each list in `alternatives` ends with a spelling of the given value.
pub fn trim(
  band: Band,
  alternatives: [List<Number>],
  powers: [Size],
  effort: Size = fit.max_effort,
) -> List<Number> {
  require alternatives.size == band.given.size
  require every power, spellings in alternatives {
    spellings.last()?.value == band.given[power].value
  }

  whole = Start.whole(alternatives, [])
  if powers.is_empty() { return choice.shorten(band, alternatives, whole) }
  if find_start(band, alternatives, powers, effort) is some(start) {
    return choice.shorten(band, alternatives, start)
  }

  // That may have given up too soon. A hand table may still have all the zeros (rule 14), and so
  // may the table that a run without the option prints (rule 15).
  if hand.find(band, powers, whole.constants) is some(constants) {
    return choice.shorten(band, alternatives, Start { constants, zeros: powers })
  }

  usual = choice.shorten(band, alternatives, whole)
  if are_zero(usual, powers) { return usual }

  var settled = Start { constants: usual, zeros: [] }
  for power in smallest_first(band, powers) {
    zeros = copy settled.zeros + [power]
    if find_start(band, alternatives, zeros, effort) is some(start) {
      settled = start
    } else if are_zero(usual, zeros) {
      settled = Start { constants: usual, zeros }
    }
  }

  if settled.zeros.is_empty() { usual } else { choice.shorten(band, alternatives, settled) }
}

fn are_zero(kept: [Number], powers: [Size]) -> Bool { powers.all(power => kept[power].text == "0") }

// Returns none if no spellings are found that keep the budget with 0 at all these powers.
fn find_start(band: Band, alternatives: [List<Number>], zeros: [Size], effort: Size) -> Start? {
  whole = Start.whole(alternatives, zeros)
  if band.allows(with_zeros(band.given, zeros, number.zero())) { return whole }

  Start { constants: try fit.find(band, whole.spellings(alternatives), effort), zeros }
}

// Leaves out a constant that was given as 0, which has no other spelling anyway.
fn smallest_first(band: Band, powers: [Size]) -> List<Size> {
  claim every power in result { powers.has(power) }

  var sorted = powers.filter(power => band.given[power].value != 0.0)
  sorted.sort_with((a, b) => term_size(band, a).compare(term_size(band, b)) < 0)
  sorted
}

fn term_size(band: Band, power: Size) -> Integer {
  exact.units(band.given[power].value).abs().mul(band.weight(power))
}
