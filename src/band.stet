// The readings that the budget allows: the given curve, give or take the budget, over the range.

import big { Integer }
import ./curve { Counts }
import ./instrument { Arithmetic }
import ./number { Number }
import ./survey { Survey }
import ./terms

pub type Band {
  pub readonly given: List<Number>,
  pub readonly counts: Counts,
  pub readonly arithmetic: Arithmetic,
  pub readonly budget: Integer,
  pub readonly survey: read Survey?,  // only for floats
}
  claim match @survey {
    some(floats) => identical(floats.given, @given)
      and floats.counts == @counts
      and floats.arithmetic == @arithmetic
    none => @arithmetic is :exact
  }

pub fn Band.exact(given: [Number], counts: Counts, budget: Integer) -> Band {
  Band { given, counts, arithmetic: :exact, budget, survey: none }
}

pub fn Band.in_floats(survey: Survey, budget: Integer) -> Band {
  Band { given: survey.given, counts: survey.counts, arithmetic: survey.arithmetic, budget, survey }
}

pub spec fn Band.holds(self, kept: [Number]) -> Bool {
  curve.is_within_budget(@given, kept, @counts, @budget.value(), @arithmetic)
}

// The spelling is no longer to key in than the given one, and doesn't lose a term that matters.
pub spec fn Band.may_spell(self, power: Int, spelling: Number) -> Bool {
  0 <= power < @given.size
    and spelling.text.size <= @given[power].text.size
    and not (instrument.stores_as_zero(spelling, @arithmetic)
      and terms.matters(@given[power], power, @counts, @budget.value()))
}

pub spec fn Band.is_table(self, kept: [Number]) -> Bool {
  kept.size == @given.size and every power, each in kept { @may_spell(power, each) }
}

pub spec fn Band.may_offer(self, alternatives: [List<Number>]) -> Bool {
  alternatives.size == @given.size and every power, spellings in alternatives {
    every each in spellings { @may_spell(power, each) }
  }
}

// Returns a count at which these constants would break the budget, if there is one.
pub fn Band.breach(self, kept: [Number]) -> Int? {
  claim (result is none) == @holds(kept)
  claim if result is some(count) { @counts.first <= count <= @counts.last }

  worst = match @survey {
    some(floats) => floats.measure(kept) catch overflow { return overflow.count }
    none => curve.compare(@given, kept, @counts)
  }

  if worst.error.compare(@budget) > 0 { worst.count } else { none }
}

// In floats, finds most breaches in a small part of the time. None doesn't mean that there isn't
// one.
pub fn Band.glance(self, kept: [Number]) -> Int? {
  claim if result is not none { not @holds(kept) }

  (try @survey).glance(kept, @budget)
}

pub fn Band.allows(self, kept: [Number]) -> Bool {
  claim result == @holds(kept)

  @glance(kept) is none and @breach(kept) is none
}

// The most that a constant is multiplied by in the range, without its sign.
pub fn Band.weight(self, power: Size) -> Integer {
  furthest = if i128(@counts.first) + @counts.last < 0 { @counts.first } else { @counts.last }
  Integer.from_int(furthest).abs().pow(power)
}
