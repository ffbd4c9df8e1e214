// The budget to ask for, when an instrument's own rounding breaks the one that was given.

import big { Integer }
import ./exact
import ./number { Number }
import ./spelling { Scaled }

// Numbers of six digits are ranked in order of size. Each power of ten has this many.
const per_decade = 900_000

// The smallest of them that strtod doesn't read as 0, and the largest that it reads as finite.
const smallest = Scaled { digits: 247_033, exponent: -329 }
pub const largest = Scaled { digits: 179_769, exponent: 303 }

// Returns the least budget of at most six digits that allows an error above 0, or none if there
// isn't one. A budget means its double, which may be above or below it, so rounding the error up
// wouldn't always give the least, or even one that's enough.
pub fn budget(error: Integer) -> Number? {
  claim if result is some(found) { error.value() <= exact.meaning(found.value) }

  var low = rank(smallest), high = rank(largest), least: Number? = none
  while low <= high {
    middle = low + (high - low) / 2
    candidate = number.read(with_rank(middle).text()) catch flaw {
      panic("a budget that was made here {flaw.description()}")
    }

    if error.compare(exact.units(candidate.value)) <= 0 {
      least = candidate
      high = middle - 1
    } else {
      low = middle + 1
    }
  }

  least
}

fn rank(amount: Scaled) -> Int { amount.exponent * per_decade + amount.digits - 100_000 }

fn with_rank(place: Int) -> Scaled {
  Scaled { digits: 100_000 + place.floor_mod(per_decade), exponent: place.floor_div(per_decade) }
}
