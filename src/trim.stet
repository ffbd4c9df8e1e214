// Trims a curve's constants, or says why an instrument can't have them.

import big { Integer }
import ./band { Band }
import ./curve { Counts, Worst, is_within_budget }
import ./exact
import ./instrument { Arithmetic }
import ./noise
import ./number { Number }
import ./spelling
import ./survey { Survey }
import ./terms

pub type Budget = Number where it.value >= 0.0

// `untrimmed` is the worst error with the given constants keyed in. Exact arithmetic has none.
pub data Trimmed { constants: List<Number>, worst: Worst, untrimmed: Worst? }

// Why an instrument that works in floats gets no table.
pub type Refusal =
  | too_large(power: Size)
  | too_small(power: Size)
  | overflow(count: Int)
  | over_budget(untrimmed: Worst)

// Rules 1 to 3 of NOTES.md.
pub spec fn keeps_rules(
  trimmed: Trimmed,
  given: [Number],
  counts: Counts,
  budget: Number,
  arithmetic: Arithmetic,
) -> Bool {
  limit = exact.meaning(budget.value)
  trimmed.constants.size == given.size
    and is_within_budget(given, trimmed.constants, counts, limit, arithmetic)
    and curve.is_worst(trimmed.worst, given, trimmed.constants, counts, arithmetic)
    and terms.are_kept(given, trimmed.constants, counts, limit, arithmetic)
    and match trimmed.untrimmed {
      some(worst) => arithmetic is not :exact
        and curve.is_worst(worst, given, given, counts, arithmetic)
        and worst.error.value() <= limit
      none => arithmetic is :exact
    }
}

spec fn fits_a_float(constant: Number, power: Int, counts: Counts, budget: Int) -> Bool {
  stored = instrument.store(constant)
  stored.is_finite() and not (stored == 0.0 and terms.matters(constant, power, counts, budget))
}

spec fn all_fit_floats(given: [Number], counts: Counts, budget: Int) -> Bool {
  every power, constant in given { fits_a_float(constant, power, counts, budget) }
}

// The refusal is true, and none that comes before it is.
pub spec fn is_first_refusal(
  refusal: Refusal,
  given: [Number],
  counts: Counts,
  budget: Int,
  arithmetic: Arithmetic,
) -> Bool {
  arithmetic is not :exact and match refusal {
    :too_large(power) | :too_small(power) => power < given.size
      and all_fit_floats(given[..power], counts, budget)
      and not fits_a_float(given[power], power, counts, budget)
    :overflow(count) => all_fit_floats(given, counts, budget)
      and curve.first_overflows_at(given, count, counts, arithmetic)
    :over_budget(worst) => all_fit_floats(given, counts, budget)
      and curve.is_worst(worst, given, given, counts, arithmetic)
      and worst.error.value() > budget
  }
}

// Rule 8. With a budget that allows the untrimmed error, no refusal at all is left.
pub proof fn enough_budget_is_accepted(
  given: [Number],
  counts: Counts,
  arithmetic: Arithmetic,
  untrimmed: Worst,
  refused: Budget,
  enough: Budget,
  refusal: Refusal,
) {
  require is_first_refusal(
    :over_budget(untrimmed),
    given,
    counts,
    exact.meaning(refused.value),
    arithmetic,
  )
  require untrimmed.error.value() <= exact.meaning(enough.value)
  claim not is_first_refusal(refusal, given, counts, exact.meaning(enough.value), arithmetic)
}

pub fn trim(
  given: [Number],
  counts: Counts,
  budget: Budget,
  arithmetic: Arithmetic,
  zero_below: Number,
) -> Trimmed fails Refusal {
  spec allowed = exact.meaning(budget.value)
  claim if succeeds { keeps_rules(result, given, counts, budget, arithmetic) }
  claim if fails refusal {
    is_first_refusal(refusal, given, counts, allowed, arithmetic)
  }

  claim if succeeds and arithmetic is not :exact { all_fit_floats(given, counts, allowed) }

  // No constant gets longer to key in.
  claim if succeeds {
    every power, constant in given { result.constants[power].text.size <= constant.text.size }
  }

  // Of each constant's spellings, any that has fewer digits would break rule 1 or 3.
  claim if succeeds {
    every power, constant in given {
      any spelling.alternatives(asked) returned spellings {
        identical(asked, constant) and every each in spellings {
          if each.digits() < result.constants[power].digits() {
            shorter = result.constants.with_item_at(power, each)
            not is_within_budget(given, shorter, counts, allowed, arithmetic)
              or not terms.are_kept(given, shorter, counts, allowed, arithmetic)
          }
        }
      }
    }
  }

  // If the budget holds with the noise at 0 and the rest whole, then the noise is printed as 0.
  claim if succeeds {
    powers = droppable_noise(given, counts, exact.units(budget.value), zero_below)
    any number.zero() returned zero {
      zeroed = noise.with_zeros(given, powers, zero)
      if is_within_budget(given, zeroed, counts, allowed, arithmetic) {
        every power, kept in result.constants {
          if powers.has(power) { kept.text == "0" }
        }
      }
    }
  }

  // Rule 9. With no constant below the size, the curve is trimmed as one without noise.
  claim if every constant in given { constant.value.abs() >= zero_below.value } {
    every noise.trim(_, _, powers, _) returned _ { powers.is_empty() }
  }

  limit = exact.units(budget.value)
  alternatives = allowed_spellings(given, counts, limit, arithmetic)
  noisy = droppable_noise(given, counts, limit, zero_below)
  prove if noisy.first() is some(power) { given[power].value.abs() < zero_below.value }

  if arithmetic is :exact {
    band = Band.exact(given, counts, limit)
    constants = noise.trim(band, alternatives, noisy)
    return Trimmed { constants, worst: curve.compare(given, constants, counts), untrimmed: none }
  }

  refuse_unstorable(given, counts, limit)
  trim_in_floats(Survey(given, counts, arithmetic), alternatives, noisy, limit)
}

fn trim_in_floats(
  survey: Survey,
  alternatives: [List<Number>],
  noisy: [Size],
  limit: Integer,
) -> Trimmed {
  proved require Band.in_floats(survey, limit).may_offer(alternatives)
  proved require noise.may_be_zero(Band.in_floats(survey, limit), noisy)

  untrimmed = survey.measure(survey.given) catch overflow { fail Refusal.overflow(overflow.count) }
  if untrimmed.error.compare(limit) > 0 { fail Refusal.over_budget(untrimmed) }

  constants = noise.trim(Band.in_floats(survey, limit), alternatives, noisy)
  worst = survey.measure(constants) catch _ { panic("the search let a reading overflow") }
  if worst.error.compare(limit) > 0 { panic("the search broke the budget") }
  Trimmed { constants, worst, untrimmed }
}

fn refuse_unstorable(given: [Number], counts: Counts, limit: Integer) {
  claim succeeds == all_fit_floats(given, counts, limit.value())
  claim if fails refusal {
    refusal is :too_large(_) | :too_small(_)
      and is_first_refusal(refusal, given, counts, limit.value(), :float32)
  }

  for power, constant in given {
    stored = instrument.store(constant)
    if not stored.is_finite() { fail Refusal.too_large(power) }
    if stored == 0.0 and not terms.may_drop(constant, power, counts, limit) {
      fail Refusal.too_small(power)
    }
  }
}

// Lists each constant's spellings. A term that matters is kept, even where another constant's
// rounding could hide its loss.
fn allowed_spellings(
  given: [Number],
  counts: Counts,
  limit: Integer,
  arithmetic: Arithmetic,
) -> List<List<Number>> {
  claim result.size == given.size
  claim every power, constant in given {
    every each in result[power] { each.text.size <= constant.text.size }
  }

  claim every power, constant in given {
    if terms.matters(constant, power, counts, limit.value()) {
      every each in result[power] { not instrument.stores_as_zero(each, arithmetic) }
    }
  }

  // Nothing else is left out.
  claim every power, constant in given {
    any spelling.alternatives(asked) returned spellings {
      identical(asked, constant) and every each in spellings {
        (instrument.stores_as_zero(each, arithmetic)
            and terms.matters(constant, power, counts, limit.value()))
          or any allowed in result[power] { identical(allowed, each) }
      }
    }
  }

  List.filled_by(given.size, power => {
    is_optional = terms.may_drop(given[power], power, counts, limit)
    spelling.alternatives(given[power])
      .filter(each => is_optional or not instrument.stores_as_zero(each, arithmetic))
  })
}

// Lists the powers whose constants are noise, apart from those whose terms matter (rule 3).
fn droppable_noise(given: [Number], counts: Counts, limit: Integer, size: Number) -> List<Size> {
  claim every power in result { power < given.size }
  claim every power, constant in given {
    result.has(power)
      == (constant.value.abs() < size.value
        and not terms.matters(constant, power, counts, limit.value()))
  }

  var powers = List<Size>()
  for power, constant in given {
    if constant.value.abs() < size.value and terms.may_drop(constant, power, counts, limit) {
      powers.push(power)
    }
  }

  powers
}
