// Sets a fit's leftover noise to 0 ahead of the search, as far as the budget allows.

import big { Integer }
import ./band { Band }
import ./exact
import ./fit
import ./number { Number }

// Leaves the constants at these powers no spelling but 0. If they can't all be 0 within the budget,
// the smallest terms go first, and any that don't fit keep their spellings.
//
// Each list in `alternatives` ends with a spelling of the given value. The lists in the result end
// with spellings that keep the budget together, for the search to start from.
pub fn set_to_zero(band: Band, alternatives: [List<Number>], powers: [Size]) -> List<List<Number>> {
  require alternatives.size == band.given.size
  require every power, spellings in alternatives {
    spellings.last()?.value == band.given[power].value
  }

  zero = number.zero()
  if powers.is_empty() { return alternatives }
  if narrow(band, alternatives, powers, zero) is some(narrowed) { return narrowed }

  var zeros = List<Size>(), settled = copy alternatives
  for power in smallest_first(band, powers) {
    zeros.push(power)
    match narrow(band, alternatives, zeros, zero) {
      some(narrowed) => settled = narrowed
      none => _ = zeros.pop()
    }
  }

  settled
}

// Returns none if no spellings are found that keep the budget with 0 at all these powers.
fn narrow(
  band: Band,
  alternatives: [List<Number>],
  powers: [Size],
  zero: Number,
) -> List<List<Number>>? {
  size = alternatives.size
  narrowed: List<List<Number>> = List.filled_by(size, power => {
    if powers.has(power) { [zero] } else { alternatives[power] }
  })

  whole = List.filled_by(size, power => if powers.has(power) { zero } else { band.given[power] })
  if band.breach(whole) is none { return narrowed }

  start = try fit.find(band, narrowed)
  List.filled_by(size, power => narrowed[power].sorted_by(each => each.text == start[power].text))
}

// Leaves out a constant that was given as 0, which has no other spelling anyway.
fn smallest_first(band: Band, powers: [Size]) -> List<Size> {
  var sorted = powers.filter(power => band.given[power].value != 0.0)
  sorted.sort_with((a, b) => term_size(band, a).compare(term_size(band, b)) < 0)
  sorted
}

fn term_size(band: Band, power: Size) -> Integer {
  exact.units(band.given[power].value).abs().mul(band.weight(power))
}
