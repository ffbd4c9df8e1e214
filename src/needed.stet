// The budget to ask for, when an instrument's own rounding breaks the one that was given.

import big { Integer }
import ./decimal { Decimal }
import ./exact
import ./number { Number }

// Numbers of six digits are ranked in order of size. Each power of ten has this many.
const per_decade = 900_000

// The smallest of them that strtod doesn't read as 0, and the largest that it reads as finite.
const first_rank = rank(247_033, -329)
const last_rank = rank(179_769, 303)
pub const largest = with_rank(last_rank)

// Returns the least budget of at most six digits that allows an error above 0, or none if there
// isn't one. A budget means its double, which may be above or below it, so rounding the error up
// wouldn't always give the least, or even one that's enough.
pub fn budget(error: Integer) -> Number? {
  claim if result is some(found) { error.value() <= exact.meaning(found.value) }

  var low = first_rank, high = last_rank, least: Number? = none
  while low <= high {
    middle = low + (high - low) / 2
    candidate = decimal.read_back(with_rank(middle).text()) else panic("no rank is too large")
    if error.compare(exact.units(candidate.value)) <= 0 {
      least = candidate
      high = middle - 1
    } else {
      low = middle + 1
    }
  }

  least
}

fn rank(digits: Int, exponent: Int) -> Int { exponent * per_decade + digits - 100_000 }

fn with_rank(place: Int) -> Decimal {
  Decimal(false, "{100_000 + place.floor_mod(per_decade)}", place.floor_div(per_decade))
}
