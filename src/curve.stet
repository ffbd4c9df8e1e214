// Compares two calibration curves exactly. Readings and errors are in the units of exact.stet.

import big { Integer }
import ./exact
import ./instrument { Arithmetic }
import ./number { Number }
import ./polynomial { evaluate, height }

// A part this short is quicker to scan than to halve again.
const counts_per_part = 64

// A range of raw counts, with both ends included.
pub data Counts { first: Int, last: Int } where first <= last

pub data Worst { error: Integer, count: Int }

// The exact reading at a raw count. The constant term comes first.
pub spec fn reading(constants: [Number], count: Int) -> Int {
  if constants.size == 0 { return 0 }
  exact.meaning(constants[0].value) + count * reading(constants[1..], count)
}

pub spec fn float_reading(constants: [Number], count: Int, arithmetic: Arithmetic) -> F64 {
  F64(instrument.reading(constants.map(constant => instrument.store(constant)), count, arithmetic))
}

pub spec fn is_finite_at(constants: [Number], count: Int, arithmetic: Arithmetic) -> Bool {
  arithmetic is :exact or float_reading(constants, count, arithmetic).is_finite()
}

pub spec fn first_overflows_at(
  constants: [Number],
  count: Int,
  counts: Counts,
  arithmetic: Arithmetic,
) -> Bool {
  counts.first <= count <= counts.last
    and not is_finite_at(constants, count, arithmetic)
    and every lower in counts.first..count { is_finite_at(constants, lower, arithmetic) }
}

// How far the instrument's reading is from the given curve, if that reading is finite.
pub spec fn error_at(given: [Number], kept: [Number], count: Int, arithmetic: Arithmetic) -> Int {
  shown = if arithmetic is :exact {
    reading(kept, count)
  } else {
    exact.meaning(float_reading(kept, count, arithmetic))
  }

  (shown - reading(given, count)).abs()
}

pub spec fn is_within_at(
  given: [Number],
  kept: [Number],
  count: Int,
  arithmetic: Arithmetic,
  limit: Int,
) -> Bool {
  is_finite_at(kept, count, arithmetic) and error_at(given, kept, count, arithmetic) <= limit
}

// With all the kept constants in use, every reading is finite and within the budget.
pub spec fn is_within_budget(
  given: [Number],
  kept: [Number],
  counts: Counts,
  budget: Int,
  arithmetic: Arithmetic,
) -> Bool {
  every count in counts.first..=counts.last { is_within_at(given, kept, count, arithmetic, budget) }
}

// Every reading is finite, no raw count has a larger error than `worst` says, and its count is the
// lowest with that error.
pub spec fn is_worst(
  worst: Worst,
  given: [Number],
  kept: [Number],
  counts: Counts,
  arithmetic: Arithmetic,
) -> Bool {
  counts.first <= worst.count <= counts.last
    and error_at(given, kept, worst.count, arithmetic) == worst.error.value()
    and (every count in counts.first..=counts.last {
      is_within_at(given, kept, count, arithmetic, worst.error.value())
    })
    and (every count in counts.first..worst.count {
      error_at(given, kept, count, arithmetic) < worst.error.value()
    })
}

// The curve as a polynomial with whole coefficients.
pub fn coefficients(constants: [Number]) -> List<Integer> {
  claim every count: Int { height(result, count) == reading(constants, count) }

  whole = constants.map(constant => exact.units(constant.value))
  prove every count: Int { height(whole, count) == reading(constants, count) } by {
    units_give_the_reading(constants, whole, count)
  }

  whole
}

proof fn units_give_the_reading(constants: [Number], whole: [Integer], count: Int) {
  require whole.size == constants.size
  require every power, constant in constants {
    whole[power].value() == exact.meaning(constant.value)
  }

  claim height(whole, count) == reading(constants, count)

  if constants.size > 0 { units_give_the_reading(constants[1..], whole[1..], count) }
}

// Compares the curves at every raw count, in exact arithmetic.
pub fn compare(given: [Number], trimmed: [Number], counts: Counts) -> Worst {
  require given.size == trimmed.size
  claim is_worst(result, given, trimmed, counts, :exact)

  changes = List.filled_by(given.size, power => change(given[power], trimmed[power]))
  prove every count: Int {
    height(changes, count) == reading(trimmed, count) - reading(given, count)
  } by {
    changes_give_the_difference(given, trimmed, changes, count)
  }

  find_peak(changes, counts, counts_per_part)
}

fn change(given: Number, trimmed: Number) -> Integer {
  claim result.value() == exact.meaning(trimmed.value) - exact.meaning(given.value)

  exact.units(trimmed.value).sub(exact.units(given.value))
}

proof fn changes_give_the_difference(
  given: [Number],
  trimmed: [Number],
  changes: [Integer],
  count: Int,
) {
  require given.size == trimmed.size == changes.size
  require every power in 0..given.size {
    changes[power].value()
      == exact.meaning(trimmed[power].value) - exact.meaning(given[power].value)
  }

  claim height(changes, count) == reading(trimmed, count) - reading(given, count)

  if given.size > 0 {
    changes_give_the_difference(given[1..], trimmed[1..], changes[1..], count)
  }
}

// `is_worst`, said of the difference between the curves.
spec fn is_peak(worst: Worst, changes: [Integer], counts: Counts) -> Bool {
  counts.first <= worst.count <= counts.last
    and height(changes, worst.count).abs() == worst.error.value()
    and (every count in counts.first..=counts.last {
      height(changes, count).abs() <= worst.error.value()
    })
    and (every count in counts.first..worst.count {
      height(changes, count).abs() < worst.error.value()
    })
}

// Gives the answer of a scan of every count. It halves the range until each part is short, or is
// known to peak at an end, so only the counts near a turn of the curve are visited.
fn find_peak(changes: [Integer], counts: Counts, part_size: Int) -> Worst {
  require part_size >= 1
  claim is_peak(result, changes, counts)

  width = i128(counts.last) - counts.first
  if width < part_size { return scan(changes, counts) }
  if polynomial.peaks_at_an_end(changes, counts.first, counts.last) {
    return worse(only_at(changes, counts.first), only_at(changes, counts.last))
  }

  middle = Int(counts.first + width / 2)
  worse(
    find_peak(changes, Counts { ..counts, last: middle }, part_size),
    find_peak(changes, Counts { ..counts, first: middle + 1 }, part_size),
  )
}

// A tie goes to the lower count.
fn worse(take low: Worst, take high: Worst) -> Worst {
  if high.error.compare(low.error) > 0 { high } else { low }
}

fn only_at(changes: [Integer], count: Int) -> Worst {
  Worst { error: evaluate(changes, count).abs(), count }
}

fn scan(changes: [Integer], counts: Counts) -> Worst {
  claim is_peak(result, changes, counts)

  var worst = only_at(changes, counts.first)
  for done in counts.first..counts.last {
    invariant height(changes, worst.count).abs() == worst.error.value()
    invariant every count in counts.first..=done {
      height(changes, count).abs() <= worst.error.value()
    }

    error = evaluate(changes, done + 1)
    if error.magnitude.compare(worst.error.magnitude) > 0 {
      worst = Worst { error: error.abs(), count: done + 1 }
    }
  }

  worst
}
