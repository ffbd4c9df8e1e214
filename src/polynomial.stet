// Polynomials in the raw count, with whole coefficients. The constant term comes first.

import big { Integer }

pub spec fn height(coefficients: [Integer], count: Int) -> Int {
  if coefficients.size == 0 { return 0 }
  coefficients[0].value() + count * height(coefficients[1..], count)
}

pub fn evaluate(coefficients: [Integer], count: Int) -> Integer {
  claim result.value() == height(coefficients, count)

  var sum = Integer.from_int(0)
  for coefficient in reverse coefficients { sum = sum.mul_int(count).add(coefficient) }
  sum
}

// Returns true only if the polynomial is furthest from 0 at an end of the range. It shows that by
// finding that the curve bends too little to leave the heights that its two ends have.
pub fn peaks_at_an_end(coefficients: [Integer], first: Int, last: Int) -> Bool {
  require first <= last
  claim if result {
    every count in first..last {
      height(coefficients, count).abs() <= height(coefficients, first).abs()
        or height(coefficients, count).abs() < height(coefficients, last).abs()
    }
  }

  slope = slope_from(coefficients, first)
  bend = slope_from(slope, last)
  width = Integer.from_int(last).sub_int(first)
  most_bend = bound(bend, first, last)
  is_straight_enough = most_bend.mul(width).compare(evaluate(slope, last).abs()) <= 0
  prove every count in first + 1..last {
    if is_straight_enough {
      height(coefficients, count).abs() <= height(coefficients, first).abs()
        or height(coefficients, count).abs() < height(coefficients, last).abs()
    }
  } by {
    prove height(coefficients, count)
      == height(coefficients, first) + (count - first) * height(slope, count)
    prove height(slope, count) == height(slope, last) + (count - last) * height(bend, count)
    stays_between(
      count - first,
      last - count,
      height(slope, last),
      height(bend, count),
      most_bend.value(),
    )
  }

  is_straight_enough
}

// At a count that's `done` above the first and `left` below the last, a curve that bends this
// little has made some of its whole rise, but not all of it. Or else it's flat.
proof fn stays_between(done: Int, left: Int, slope: Int, bend: Int, most_bend: Int) {
  require done > 0 and left > 0 and bend.abs() <= most_bend

  spec rise = done * (slope - left * bend)
  spec whole_rise = (done + left) * slope
  claim if most_bend * (done + left) <= slope.abs() {
    0 < rise < whole_rise or whole_rise < rise < 0 or rise == whole_rise == 0
  }
}

// Returns a size that the polynomial doesn't exceed anywhere in the range.
fn bound(coefficients: [Integer], first: Int, last: Int) -> Integer {
  claim every count in first..=last { height(coefficients, count).abs() <= result.value() }

  if coefficients.is_empty() { return Integer.from_int(0) }
  slope = slope_from(coefficients, first)
  steepest = bound(slope, first, last)
  width = Integer.from_int(last).sub_int(first)
  prove every count in first..=last {
    (height(coefficients, count) - height(coefficients, first)).abs()
      <= steepest.value() * width.value()
  } by {
    product_is_within(count - first, height(slope, count), width.value(), steepest.value())
  }

  evaluate(coefficients, first).abs().add(steepest.mul(width))
}

pub proof fn product_is_within(distance: Int, slope: Int, width: Int, steepest: Int) {
  require 0 <= distance <= width and slope.abs() <= steepest
  claim (distance * slope).abs() <= steepest * width
}

// Returns the slope of the straight line through the polynomial's ends, and a distance from that
// line that it never exceeds between them.
pub fn straighten(coefficients: [Integer], first: Int, last: Int) -> (Integer, Integer) {
  require first <= last
  claim every count in first..=last {
    line = height(coefficients, first) + (count - first) * result.0.value()
    (height(coefficients, count) - line).abs() <= result.1.value()
  }

  if first == last { return (Integer.from_int(0), Integer.from_int(0)) }
  slope = slope_from(coefficients, first)
  bend = slope_from(slope, last)
  most_bend = sum_of_terms(bend, first, last)
  width = Integer.from_int(last).sub_int(first)
  spread = width.mul(width).shr(2)
  prove every count in first..=last {
    line = height(coefficients, first) + (count - first) * height(slope, last)
    (height(coefficients, count) - line).abs() <= most_bend.value() * spread.value()
  } by {
    // The curve is off the line by its bend, times the distances to the two ends.
    prove height(coefficients, count)
      == height(coefficients, first) + (count - first) * height(slope, count)

    // That's because the slope is off its last value by the bend, times the distance to the end.
    prove height(slope, count) == height(slope, last) + (count - last) * height(bend, count)

    // The distances to the two ends multiply to at most a quarter of the width squared.
    is_largest_midway(count - first, last - count, spread.value())
    product_is_within(
      (count - first) * (last - count),
      height(bend, count),
      spread.value(),
      most_bend.value(),
    )
  }

  (evaluate(slope, last), most_bend.mul(spread))
}

proof fn is_largest_midway(done: Int, left: Int, spread: Int) {
  require done >= 0 and left >= 0 and (done + left) * (done + left) < 4 * (spread + 1)
  claim 0 <= done * left <= spread

  // The width squared is four times their product, plus this square.
  prove (done - left) * (done - left) >= 0
}

// Adds up each term's largest size in the range. That's a quicker bound than `bound`, but a looser
// one where terms cancel.
pub fn sum_of_terms(coefficients: [Integer], first: Int, last: Int) -> Integer {
  claim every count in first..=last { height(coefficients, count).abs() <= result.value() }

  if coefficients.is_empty() { return Integer.from_int(0) }
  furthest = if i128(first) + last < 0 { first } else { last }
  higher = sum_of_terms(coefficients[1..], first, last)
  coefficients[0].abs().add(higher.mul_int(furthest).abs())
}

// Returns the polynomial that gives the average slope between `start` and any other count.
fn slope_from(coefficients: [Integer], start: Int) -> List<Integer> {
  claim result.size == max(coefficients.size - 1, 0)
  claim if result.size > 0 { result[0].value() == height(coefficients[1..], start) }
  claim every count: Int {
    height(coefficients, count)
      == height(coefficients, start) + (count - start) * height(result, count)
  }

  if coefficients.size <= 1 { return [] }
  higher = slope_from(coefficients[1..], start)
  lowest = coefficients[1].add((higher.first() else Integer.from_int(0)).mul_int(start))
  [lowest] + higher
}
