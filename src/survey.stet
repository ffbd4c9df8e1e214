// Compares an instrument that works in 32-bit floats with the given curve. Its rounding has no
// pattern, so every count is visited, but a chord settles most of them without big numbers.

import big { Integer }
import parallel
import ./band { Band }
import ./chord { Chord }
import ./curve { Counts, Worst }
import ./exact
import ./instrument { Arithmetic }
import ./number { Number }
import ./polynomial { evaluate, height }

// The range is halved this many times. A curve's distance from its chords is then near 2^-32 of its
// terms, which is well below a float's rounding. That affects the speed, and never the answer.
const halvings = 16

// A glance first looks at one chord in this many, which shows nine in ten of the breaches that it
// finds. The number is odd, so that those counts differ in more of their bits.
const sparse_stride = 15

// The given curve over a range, ready for any number of comparisons.
pub type Survey {
  pub readonly given: List<Number>,
  pub readonly counts: Counts,
  pub readonly arithmetic: Arithmetic,
  coefficients: List<Integer>,
  chords: List<Chord>,
}
  claim @arithmetic is not :exact
  claim every count: Int { height(@coefficients, count) == curve.reading(@given, count) }
  claim cover(@chords, @counts) and every each in @chords { each.follows(@coefficients) }

// The chords lie end to end, from the first count to the last.
spec fn cover(chords: [Chord], counts: Counts) -> Bool {
  chords.size > 0
    and chords[0].counts.first == counts.first
    and chords[chords.size - 1].counts.last == counts.last
    and every at in 1..chords.size { chords[at].counts.first == chords[at - 1].counts.last + 1 }
}

pub spec fn Survey.is_for(self, band: Band) -> Bool {
  identical(@given, band.given) and @counts == band.counts and @arithmetic == band.arithmetic
}

pub fn Survey.new(band: Band, depth: Size = halvings) -> Survey {
  require band.arithmetic is not :exact
  claim result.is_for(band)

  Band { given, counts, arithmetic, .. } = band
  coefficients = curve.coefficients(given)
  chords = chords_of(coefficients, counts, depth)
  Survey { given, counts, arithmetic, coefficients, chords }
}

fn chords_of(coefficients: [Integer], counts: Counts, depth: Size) -> List<Chord> {
  claim cover(result, counts) and every each in result { each.follows(coefficients) }

  if depth == 0 or counts.first == counts.last { return [Chord(coefficients, counts)] }
  middle = Int(counts.first + (i128(counts.last) - counts.first) / 2)
  chords_of(coefficients, Counts { ..counts, last: middle }, depth - 1)
    + chords_of(coefficients, Counts { ..counts, first: middle + 1 }, depth - 1)
}

// How a range's readings stand against a limit.
pub type Finding = within | above(Worst) | overflow(count: Int)

pub spec fn Survey.bears_out(
  self,
  finding: Finding,
  kept: [Number],
  counts: Counts,
  limit: Int,
) -> Bool {
  match finding {
    :within => curve.is_within_budget(@given, kept, counts, limit, @arithmetic)
    :above(worst) =>
      worst.error.value() > limit and curve.is_worst(worst, @given, kept, counts, @arithmetic)
    :overflow(count) => curve.first_overflows_at(kept, count, counts, @arithmetic)
  }
}

pub data Overflow { count: Int }

// Returns the worst error with these constants keyed in.
pub fn Survey.measure(self, kept: [Number]) -> Worst fails Overflow {
  claim if succeeds { curve.is_worst(result, @given, kept, @counts, @arithmetic) }
  claim if fails Overflow { count } { curve.first_overflows_at(kept, count, @counts, @arithmetic) }

  // An error that's known to occur lets the chords pass over all that are smaller.
  stored = kept.map(constant => instrument.store(constant))
  var known = Integer.from_int(0)
  for each in @chords {
    error = @error_at(stored, each.counts.last) else break
    if error.compare(known) > 0 { known = error }
  }

  match @check(kept, known.sub_int(1)) {
    :above(worst) => worst
    :overflow(count) => fail Overflow { count }
    :within => panic("the known error is above the limit")
  }
}

// Looks at just a few counts, and returns one at which these constants break the budget. None says
// nothing about the other counts.
pub fn Survey.glance(self, kept: [Number], budget: Integer) -> Int? {
  claim if result is not none {
    not curve.is_within_budget(@given, kept, @counts, budget.value(), @arithmetic)
  }

  @worst_sample(kept, budget, sparse_stride) else @worst_sample(kept, budget, 1)
}

// Of the counts that end every `stride`th chord, returns the one that's furthest above the budget.
fn Survey.worst_sample(self, kept: [Number], budget: Integer, stride: Size) -> Int? {
  require stride > 0
  claim if result is some(count) {
    @counts.first <= count <= @counts.last
      and not curve.is_within_at(@given, kept, count, @arithmetic, budget.value())
  }

  stored = kept.map(constant => instrument.store(constant))
  var worst: Int? = none, most = copy budget
  for at in 0..@chords.size by stride {
    invariant budget.value() <= most.value()
    invariant if worst is some(found) {
      @counts.first <= found <= @counts.last
        and not curve.is_within_at(@given, kept, found, @arithmetic, budget.value())
    }

    line = @chords[at]
    count = line.counts.last
    reading = F64(instrument.read(stored, count, @arithmetic))
    if line.is_near(reading, count, line.room(most)) { continue }

    error = @error_at(stored, count) else return count
    if error.compare(most) > 0 {
      worst = count
      most = error
    }
  }

  worst
}

// Compares every reading from these constants with the given curve.
pub fn Survey.check(self, kept: [Number], limit: Integer) -> Finding {
  claim @bears_out(result, kept, @counts, limit.value())

  findings = parallel.map(@chords, each => @check_along(each, kept, limit))
  var found = Finding.within
  for at, finding in findings {
    invariant if at == 0 {
      found is :within
    } else {
      @counts.first <= @chords[at - 1].counts.last
        and @bears_out(
          found,
          kept,
          Counts { ..@counts, last: @chords[at - 1].counts.last },
          limit.value(),
        )
    }

    found = join(found, finding)
  }

  found
}

// Joins the findings for two neighboring ranges. A tie goes to the lower.
fn join(take low: Finding, take high: Finding) -> Finding {
  match (low, high) {
    (:overflow(_), _) | (_, :within) => low
    (:above(first), :above(second)) if second.error.compare(first.error) <= 0 => low
    else => high
  }
}

simd fn Survey.check_along(self, line: Chord, kept: [Number], limit: Integer) -> Finding {
  proved require line.follows(@coefficients)
  claim @bears_out(result, kept, line.counts, limit.value())

  stored = kept.map(constant => instrument.store(constant))
  var found = Finding.within, most = copy limit, room = line.room(limit)
  for count in line.counts.first..=line.counts.last {
    invariant line.leaves(room, most.value())
    invariant every lower in line.counts.first..count {
      curve.is_within_at(@given, kept, lower, @arithmetic, most.value())
    }

    invariant match found {
      :within => most.value() == limit.value()
      :above(worst) => limit.value() < most.value() == worst.error.value()
        and line.counts.first <= worst.count < count
        and curve.error_at(@given, kept, worst.count, @arithmetic) == most.value()
        and every lower in line.counts.first..worst.count {
          curve.error_at(@given, kept, lower, @arithmetic) < most.value()
        }
      :overflow(_) => false
    }

    reading = F64(instrument.read(stored, count, @arithmetic))
    proof chord.near_is_within(line, @coefficients, reading, count, room, most)
    if line.is_near(reading, count, room) { continue }

    error = @error_at(stored, count) else return :overflow(count)
    if error.compare(most) > 0 {
      found = :above(Worst { error, count })
      room = line.room(error)
      most = error
    }
  }

  found
}

fn Survey.error_at(self, stored: [F32], count: Int) -> Integer? {
  exact.distance(F64(instrument.read(stored, count, @arithmetic)), evaluate(@coefficients, count))
}
