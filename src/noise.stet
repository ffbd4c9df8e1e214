// Sets a fit's leftover noise to 0 ahead of the search, as far as the budget allows.

import big { Integer }
import ./band { Band }
import ./exact
import ./fit
import ./number { Number }

// Each constant has just the spellings that it had, or is at one of these powers and has only 0.
pub spec fn narrows(
  narrowed: [List<Number>],
  alternatives: [List<Number>],
  powers: [Size],
) -> Bool {
  narrowed.size == alternatives.size and every power, spellings in narrowed {
    (powers.has(power) and is_only_zero(spellings))
      or (includes(spellings, alternatives[power]) and includes(alternatives[power], spellings))
  }
}

spec fn includes(spellings: [Number], others: [Number]) -> Bool {
  every other in others {
    any each in spellings { identical(each, other) }
  }
}

pub spec fn is_only_zero(spellings: [Number]) -> Bool {
  every each in spellings { each.text == "0" and each.digits() == 0 }
}

// The given constants, with `zero` at these powers.
pub fn with_zeros(given: [Number], powers: [Size], zero: Number) -> List<Number> {
  claim result.size == given.size and every power, constant in given {
    identical(result[power], if powers.has(power) { zero } else { constant })
  }

  List.filled_by(given.size, power => if powers.has(power) { zero } else { given[power] })
}

// Leaves the constants at these powers no spelling but 0. If they can't all be 0 within the budget,
// the smallest terms go first, and any that don't fit keep their spellings.
//
// Each list in `alternatives` ends with a spelling of the given value. The lists in the result end
// with spellings that keep the budget together, for the search to start from.
pub fn set_to_zero(band: Band, alternatives: [List<Number>], powers: [Size]) -> List<List<Number>> {
  require alternatives.size == band.given.size
  require every power, spellings in alternatives {
    spellings.last()?.value == band.given[power].value
  }

  claim narrows(result, alternatives, powers)
  claim if powers.is_empty() { identical(result, alternatives) }
  claim any number.zero() returned zero {
    if band.holds(with_zeros(band.given, powers, zero)) {
      every power, spellings in result {
        if powers.has(power) { is_only_zero(spellings) }
      }
    }
  }

  zero = number.zero()
  if powers.is_empty() { return alternatives }
  if narrow(band, alternatives, powers, zero) is some(narrowed) { return narrowed }

  var zeros = List<Size>(), settled = copy alternatives
  for power in smallest_first(band, powers) {
    invariant every each in zeros { powers.has(each) }

    zeros.push(power)
    match narrow(band, alternatives, zeros, zero) {
      some(narrowed) => settled = narrowed
      none => _ = zeros.pop()
    }
  }

  settled
}

// Returns none if no spellings are found that keep the budget with 0 at all these powers.
fn narrow(
  band: Band,
  alternatives: [List<Number>],
  powers: [Size],
  zero: Number,
) -> List<List<Number>>? {
  proved require is_only_zero([zero])
  claim if band.holds(with_zeros(band.given, powers, zero)) { result is not none }
  claim if result is some(found) {
    narrows(found, alternatives, powers) and every power, spellings in found {
      if powers.has(power) { is_only_zero(spellings) }
    }
  }

  size = alternatives.size
  narrowed: List<List<Number>> = List.filled_by(size, power => {
    if powers.has(power) { [zero] } else { alternatives[power] }
  })

  if band.breach(with_zeros(band.given, powers, zero)) is none { return narrowed }

  // Sorting moves the spellings that were found to the ends, and leaves the rest in order.
  start = try fit.find(band, narrowed)
  List.filled_by(size, power => narrowed[power].sorted_by(each => each.text == start[power].text))
}

// Leaves out a constant that was given as 0, which has no other spelling anyway.
fn smallest_first(band: Band, powers: [Size]) -> List<Size> {
  claim every power in result { powers.has(power) }

  var sorted = powers.filter(power => band.given[power].value != 0.0)
  sorted.sort_with((a, b) => term_size(band, a).compare(term_size(band, b)) < 0)
  sorted
}

fn term_size(band: Band, power: Size) -> Integer {
  exact.units(band.given[power].value).abs().mul(band.weight(power))
}
