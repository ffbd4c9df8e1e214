// Rule 3 of NOTES.md: a constant matters if its own term is above the budget at either end of the
// range, and is then never stored as 0.

import big { Integer }
import ./curve { Counts }
import ./exact
import ./instrument { Arithmetic }
import ./number { Number }

pub spec fn are_kept(
  given: [Number],
  kept: [Number],
  counts: Counts,
  budget: Int,
  arithmetic: Arithmetic,
) -> Bool {
  kept.size == given.size and every power, constant in given {
    if matters(constant, power, counts, budget) {
      not instrument.stores_as_zero(kept[power], arithmetic)
    }
  }
}

pub spec fn matters(constant: Number, power: Int, counts: Counts, budget: Int) -> Bool {
  term_size(constant, power, counts.first) > budget
    or term_size(constant, power, counts.last) > budget
}

spec fn term_size(constant: Number, power: Int, count: Int) -> Int {
  (exact.meaning(constant.value) * big.power(count, power)).abs()
}

pub fn may_drop(constant: Number, power: Size, counts: Counts, limit: Integer) -> Bool {
  claim result == not matters(constant, power, counts, limit.value())

  is_within(constant, power, counts.first, limit) and is_within(constant, power, counts.last, limit)
}

fn is_within(constant: Number, power: Size, count: Int, limit: Integer) -> Bool {
  claim result == (term_size(constant, power, count) <= limit.value())

  exact.units(constant.value).mul(Integer.from_int(count).pow(power)).abs().compare(limit) <= 0
}
