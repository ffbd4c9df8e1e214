// What a run is asked for: a table whose readings stay in a band around the given curve.

import big { Integer }
import ./curve { Counts }
import ./exact
import ./instrument { Arithmetic }
import ./number { Amount, Number }
import ./terms

// The given curve, give or take the budget, over a range of counts and on one kind of instrument.
pub data Band { given: List<Number>, counts: Counts, budget: Amount, arithmetic: Arithmetic }

// Rule 1 of NOTES.md.
pub spec fn Band.holds(self, kept: [Number]) -> Bool {
  curve.is_within_budget(@given, kept, @counts, exact.meaning(@budget.value), @arithmetic)
}

// The spelling is no longer to key in than the given one, and doesn't lose a term that matters.
pub spec fn Band.may_spell(self, power: Int, spelling: Number) -> Bool {
  0 <= power < @given.size
    and spelling.text.size <= @given[power].text.size
    and not (instrument.stores_as_zero(spelling, @arithmetic) and terms.matters(self, power))
}

pub spec fn Band.is_table(self, kept: [Number]) -> Bool {
  kept.size == @given.size and every power, each in kept { @may_spell(power, each) }
}

pub spec fn Band.may_offer(self, alternatives: [List<Number>]) -> Bool {
  alternatives.size == @given.size and every power, spellings in alternatives {
    every each in spellings { @may_spell(power, each) }
  }
}

// The budget, in the units that errors are measured in.
pub fn Band.budget_units(self) -> Integer {
  claim result.value() == exact.meaning(@budget.value)

  exact.units(@budget.value)
}

// The most that a constant is multiplied by in the range, without its sign.
pub fn Band.weight(self, power: Size) -> Integer {
  furthest = if i128(@counts.first) + @counts.last < 0 { @counts.first } else { @counts.last }
  Integer.from_int(furthest).abs().pow(power)
}
