// Trims a curve's constants, or says why an instrument can't have them.
//
// spelling.stet lists the ways to write each constant, and shorten.stet chooses among them. If some
// constants are noise, noise.stet first finds where shorten.stet should start. Whichever way the
// table was chosen, it's measured here at every raw count.

import ./band { Band }
import ./curve { Worst }
import ./exact
import ./instrument
import ./judge { Judge }
import ./noise
import ./number { Amount, Number }
import ./shorten
import ./spelling
import ./terms

// `untrimmed` is the worst error with the given constants keyed in. Exact arithmetic has none.
pub data Trimmed { constants: List<Number>, worst: Worst, untrimmed: Worst? }

// Why an instrument that works in floats gets no table.
pub type Refusal =
  | too_large(power: Size)
  | too_small(power: Size)
  | overflow(count: Int)
  | over_budget(untrimmed: Worst)

// Rules 1 to 3 of NOTES.md.
pub spec fn keeps_rules(trimmed: Trimmed, band: Band) -> Bool {
  trimmed.constants.size == band.given.size
    and band.holds(trimmed.constants)
    and curve.is_worst(trimmed.worst, band.given, trimmed.constants, band.counts, band.arithmetic)
    and terms.are_kept(band, trimmed.constants)
    and match trimmed.untrimmed {
      some(worst) => band.arithmetic is not :exact
        and curve.is_worst(worst, band.given, band.given, band.counts, band.arithmetic)
        and worst.error.value() <= exact.meaning(band.budget.value)
      none => band.arithmetic is :exact
    }
}

spec fn fits_a_float(band: Band, power: Int, constant: Number) -> Bool {
  stored = instrument.store(constant)
  stored.is_finite() and not (stored == 0.0 and terms.matters(band, power))
}

spec fn all_fit_floats(band: Band) -> Bool {
  every power, constant in band.given { fits_a_float(band, power, constant) }
}

// The refusal is true, and none that comes before it is.
pub spec fn is_first_refusal(refusal: Refusal, band: Band) -> Bool {
  band.arithmetic is not :exact and match refusal {
    :too_large(power) | :too_small(power) => power < band.given.size
      and (every lower in 0..power { fits_a_float(band, lower, band.given[lower]) })
      and not fits_a_float(band, power, band.given[power])
    :overflow(count) => all_fit_floats(band)
      and curve.first_overflows_at(band.given, count, band.counts, band.arithmetic)
    :over_budget(worst) => all_fit_floats(band)
      and curve.is_worst(worst, band.given, band.given, band.counts, band.arithmetic)
      and worst.error.value() > exact.meaning(band.budget.value)
  }
}

// Rule 8. With a budget that allows the untrimmed error, no refusal at all is left.
pub proof fn enough_budget_is_accepted(
  band: Band,
  untrimmed: Worst,
  enough: Amount,
  refusal: Refusal,
) {
  require is_first_refusal(:over_budget(untrimmed), band)
  require untrimmed.error.value() <= exact.meaning(enough.value)
  claim not is_first_refusal(refusal, Band { ..band, budget: enough })
}

pub fn trim(band: Band, zero_below: Amount) -> Trimmed fails Refusal {
  claim if succeeds { keeps_rules(result, band) }
  claim if fails refusal { is_first_refusal(refusal, band) }
  claim if succeeds and band.arithmetic is not :exact { all_fit_floats(band) }

  // No constant gets longer to key in.
  claim if succeeds {
    every power, constant in band.given { result.constants[power].text.size <= constant.text.size }
  }

  // Of each constant's spellings, any that has fewer digits would break rule 1 or 3.
  claim if succeeds {
    every power, constant in band.given {
      any spelling.alternatives(asked) returned spellings {
        identical(asked, constant) and every each in spellings {
          if each.digits() < result.constants[power].digits() {
            shorter = result.constants.with_item_at(power, each)
            not band.holds(shorter) or not terms.are_kept(band, shorter)
          }
        }
      }
    }
  }

  // If the budget holds with the noise at 0 and the rest whole, then the noise is printed as 0.
  claim if succeeds {
    powers = noise.droppable_powers(band, zero_below)
    powers.is_empty() or any number.zero() returned zero {
      if band.holds(noise.with_zeros(band.given, powers, zero)) {
        every power, kept in result.constants {
          if powers.has(power) { kept.text == "0" }
        }
      }
    }
  }

  // Rule 9. With no constant below the size, the curve is trimmed as one without noise.
  claim if every constant in band.given { constant.value.abs() >= zero_below.value } {
    noise.trim never called
      and if succeeds {
        any shorten.usual_table(_, _) returned usual { identical(usual, result.constants) }
      }
  }

  is_in_floats = band.arithmetic is not :exact
  if is_in_floats { refuse_unstorable(band) }
  judge = Judge(band)
  untrimmed = if is_in_floats { some(measure_untrimmed(judge)) } else { none }

  noisy = noise.droppable_powers(band, zero_below)
  prove if noisy.first() is some(power) { band.given[power].value.abs() < zero_below.value }

  alternatives = spelling.allowed(band)
  constants = if noisy.is_empty() {
    shorten.usual_table(judge, alternatives)
  } else {
    noise.trim(judge, alternatives, noisy)
  }

  worst = judge.measure(constants) catch _ { panic("the search let a reading overflow") }
  if worst.error.compare(band.budget_units()) > 0 { panic("the search broke the budget") }
  Trimmed { constants, worst, untrimmed }
}

fn refuse_unstorable(band: Band) {
  require band.arithmetic is not :exact
  claim succeeds == all_fit_floats(band)
  claim if fails refusal {
    refusal is :too_large(_) | :too_small(_) and is_first_refusal(refusal, band)
  }

  for power, constant in band.given {
    if not instrument.store(constant).is_finite() { fail Refusal.too_large(power) }
    if terms.is_lost(band, power, constant) { fail Refusal.too_small(power) }
  }
}

// Refuses a curve that overflows or breaks the budget with its given constants keyed in.
fn measure_untrimmed(judge: Judge) -> Worst {
  worst = judge.measure(judge.band.given) catch overflow { fail Refusal.overflow(overflow.count) }
  if worst.error.compare(judge.band.budget_units()) > 0 { fail Refusal.over_budget(worst) }
  worst
}
