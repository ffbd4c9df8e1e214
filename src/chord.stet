// Over a short stretch of counts, a curve is nearly a straight line. So a few machine integers can
// show that a reading is near the curve, where working out the curve itself would take big ones.

import big { Integer }
import ./curve { Counts }
import ./exact
import ./polynomial { evaluate, height }

// A tick is chosen so that the curve's terms add up to less than 2^50 of them. That's far finer
// than a 32-bit float, and `exact.ticks` can still count a reading that's eight times as large.
const curve_bits = 50

pub type Chord {
  pub readonly counts: Counts,
  scale: Size,     // a tick is 2^scale units
  start: Int,      // the line's height at the first count, in ticks
  slope: Int,      // in ticks for each count
  slack: Integer,  // the most that the curve can be off the line, in units
}

spec fn Chord.line(self, count: Int) -> Int {
  (@start + (count - @counts.first) * @slope) * big.power(2, @scale)
}

pub spec fn Chord.follows(self, coefficients: [Integer]) -> Bool {
  every count in @counts.first..=@counts.last {
    (height(coefficients, count) - @line(count)).abs() <= @slack.value()
  }
}

pub fn Chord.new(coefficients: [Integer], counts: Counts) -> Chord {
  claim result.counts == counts and result.follows(coefficients)

  Counts { first, last } = counts
  terms = polynomial.sum_of_terms(coefficients, first, last)
  scale = max(terms.magnitude.bit_length() - curve_bits, 0)
  (slope, sag) = polynomial.straighten(coefficients, first, last)

  // Cutting the start and the slope down to whole ticks loses less than a tick for each count.
  lost = Integer.from_int(last).sub_int(first).add_int(1).shl(scale)
  start = evaluate(coefficients, first).shr(scale).to_int() else panic("the scale fits the curve")
  rise = slope.shr(scale).to_int() else panic("the scale fits the curve's slope")
  spec tick = big.power(2, scale)
  prove every count in first..=last {
    (height(coefficients, count) - (start + (count - first) * rise) * tick).abs()
      <= sag.value() + lost.value()
  } by {
    polynomial.product_is_within(count - first, slope.value() - rise * tick, last - first, tick)
  }

  Chord { counts, scale, start, slope: rise, slack: sag.add(lost) }
}

// A reading that's less than `room` ticks from the line is within `limit` of the curve.
pub spec fn Chord.leaves(self, room: Int, limit: Int) -> Bool {
  room <= 0 or room * big.power(2, @scale) + @slack.value() <= limit
}

pub fn Chord.room(self, limit: Integer) -> Int {
  claim @leaves(result, limit.value())

  spare = limit.sub(@slack)
  if spare.sign() < 0 { return 0 }
  spare.shr(@scale).to_int() else Int.max_value()  // No distance in ticks is larger than that.
}

// Returns true only if the reading is finite and within any limit that leaves this much room. False
// says nothing, so the caller then has to work the error out.
pub inline fn Chord.is_near(self, reading: F64, count: Int, room: Int) -> Bool {
  ticks = exact.ticks(reading, @scale) else return false
  (ticks - @start - (count - @counts.first) * @slope).abs() < room
}

pub proof fn near_is_within(
  chord: Chord,
  coefficients: [Integer],
  reading: F64,
  count: Int,
  room: Int,
  limit: Integer,
) {
  require chord.follows(coefficients) and chord.leaves(room, limit.value())
  require chord.counts.first <= count <= chord.counts.last
  claim if chord.is_near(reading, count, room) {
    reading.is_finite()
      and (exact.meaning(reading) - height(coefficients, count)).abs() <= limit.value()
  }
}
