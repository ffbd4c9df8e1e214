// Decides whether a table stays in its band at every raw count, in either arithmetic.

import ./band { Band }
import ./curve { Worst }
import ./number { Number }
import ./survey { Overflow, Survey }

// In floats, the survey takes a while to make, so a run makes one Judge and passes it around.
pub type Judge { pub readonly band: read Band, pub readonly survey: Survey? }
  claim match @survey {
    some(floats) => floats.is_for(@band)
    none => @band.arithmetic is :exact
  }

pub fn Judge.new(band: Band) -> Judge {
  claim identical(result.band, band)

  if band.arithmetic is :exact { return Judge { band, survey: none } }
  Judge { band, survey: Survey(band) }
}

// Returns the worst error with these constants keyed in.
pub fn Judge.measure(self, kept: [Number]) -> Worst fails Overflow {
  claim if succeeds {
    curve.is_worst(result, @band.given, kept, @band.counts, @band.arithmetic)
  }

  claim if fails Overflow { count } {
    curve.first_overflows_at(kept, count, @band.counts, @band.arithmetic)
  }

  match @survey {
    some(floats) => floats.measure(kept)
    none => curve.compare(@band.given, kept, @band.counts)
  }
}

// Returns a count at which these constants would break the budget, if there is one.
pub fn Judge.breach(self, kept: [Number]) -> Int? {
  claim (result is none) == @band.holds(kept)
  claim if result is some(count) { @band.counts.first <= count <= @band.counts.last }

  worst = @measure(kept) catch overflow { return overflow.count }
  if worst.error.compare(@band.budget_units()) > 0 { worst.count } else { none }
}

// In floats, finds most breaches in a small part of the time. None doesn't mean that there isn't
// one.
pub fn Judge.glance(self, kept: [Number]) -> Int? {
  claim if result is not none { not @band.holds(kept) }

  (try @survey).glance(kept, @band.budget_units())
}

pub fn Judge.allows(self, kept: [Number]) -> Bool {
  claim result == @band.holds(kept)

  @glance(kept) is none and @breach(kept) is none
}
