// Rule 3 of NOTES.md: a constant matters if its own term is above the budget at either end of the
// range, and is then never stored as 0.

import big { Integer }
import ./band { Band }
import ./exact
import ./instrument
import ./number { Number }

pub spec fn are_kept(band: Band, kept: [Number]) -> Bool {
  kept.size == band.given.size and every power, each in kept {
    if matters(band, power) { not instrument.stores_as_zero(each, band.arithmetic) }
  }
}

pub spec fn matters(band: Band, power: Int) -> Bool {
  budget = exact.meaning(band.budget.value)
  0 <= power < band.given.size
    and (term_size(band.given[power], power, band.counts.first) > budget
      or term_size(band.given[power], power, band.counts.last) > budget)
}

spec fn term_size(constant: Number, power: Int, count: Int) -> Int {
  (exact.meaning(constant.value) * big.power(count, power)).abs()
}

// Whether the term at this power matters, and the instrument would store this spelling of it as 0.
pub fn is_lost(band: Band, power: Size, spelling: Number) -> Bool {
  require power < band.given.size
  claim result == (instrument.stores_as_zero(spelling, band.arithmetic) and matters(band, power))

  instrument.stores_as_zero(spelling, band.arithmetic) and not may_drop(band, power)
}

pub fn may_drop(band: Band, power: Size) -> Bool {
  require power < band.given.size
  claim result == not matters(band, power)

  is_within(band, power, band.counts.first) and is_within(band, power, band.counts.last)
}

fn is_within(band: Band, power: Size, count: Int) -> Bool {
  require power < band.given.size
  claim result == (term_size(band.given[power], power, count) <= exact.meaning(band.budget.value))

  term = exact.units(band.given[power].value).mul(Integer.from_int(count).pow(power))
  term.abs().compare(band.budget_units()) <= 0
}
