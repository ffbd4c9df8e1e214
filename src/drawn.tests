// Draws constants and sensors like those that people inherit. Stet's own generated numbers lean
// toward small ones, so a test takes a seed and draws from that.

import random { Rng }
import ./plain { Sensor }

// A constant of about 10^`magnitude`. Most have 9 to 17 digits, and some have fewer, or more than a
// double holds. Runs of 9 and 0 make carries and exact roundings common.
pub fn constant(edit rng: Rng, magnitude: Int) -> Text {
  length = if rng.chance(0.7) { rng.between(9, 17) } else { rng.between(1, 22) }
  var figures = "{rng.between(1, 9)}"
  while figures.size < length {
    figures.add(match rng.below(12) {
      0 => "9".repeat(rng.between(1, 8))
      1 => "0".repeat(rng.between(1, 8))
      else => "{rng.below(10)}"
    })
  }

  figures.truncate(length)
  sign = ["", "", "-", "-", "+"][rng.below(5)]
  unsigned = match rng.below(4) {
    0 => "{figures}e{magnitude + 1 - length}"
    1 => "{figures[..1]}.{figures[1..]}E{if magnitude < 0 { "-" } else { "+" }}{magnitude.abs().zero_pad(3)}"
    2 if magnitude < 0 => "{["0.", "."][rng.below(2)]}{"0".repeat(-magnitude - 1)}{figures}"
    2 if magnitude + 1 < length => "{figures[..magnitude + 1]}.{figures[magnitude + 1..]}"
    2 => figures.pad_end(magnitude + 1, '0')
    else => "{figures[..1]}.{figures[1..]}e{magnitude}"
  }

  "{sign}{unsigned}"
}

// A curve of up to seven constants. Some terms make up the reading, some are near the budget, and
// some don't matter. test/sensors.py has the ranges that are too long to scan in a test.
pub fn sensor(edit rng: Rng) -> Sensor {
  far = rng.between(1 << 16, 1 << 32)
  (first, last) = match rng.below(6) {
    0 => (0, 4095)
    1 => (-512, 511)
    2 => (-rng.below(2000), rng.below(100))
    3 => (far, far + rng.below(500))
    4 => (-far - rng.below(500), -far)
    else => (far % 100, far % 100 + rng.below(3))
  }

  count_magnitude = F64(max(max(first.abs(), last.abs()), 1)).log10()
  reading_magnitude = rng.between(-3, 6)
  var constants = List<Text>()
  for power in 0..rng.between(1, 7) {
    term_magnitude = reading_magnitude - if rng.chance(0.5) { 0 } else { rng.below(12) }
    magnitude = term_magnitude - (count_magnitude * F64(power)).to_int_clamped(0, 99)
    constants.push(if rng.chance(0.1) { "0.0" } else { constant(edit rng, magnitude) })
  }

  budget = if rng.chance(0.05) {
    "0"
  } else {
    "{rng.between(1, 999)}e{reading_magnitude - 2 - rng.below(17)}"
  }

  Sensor { constants, first, last, budget }
}

// A sensor on an instrument that works in 32-bit floats. Its budget is near what the floats cost,
// and some readings are near the largest float or the smallest.
pub fn float_sensor(edit rng: Rng) -> Sensor {
  width = rng.below(300)
  first = match rng.below(6) {
    0 => 0
    1 => -width / 2
    2 => (1 << 24) - width / 2
    3 => rng.between(-(1 << 32), 1 << 32)
    4 => [Int.min_value(), Int.max_value() - width][rng.below(2)]
    else => rng.below(5000)
  }

  count_magnitude = (F64(first).abs() + F64(width + 1)).log10()
  reading_magnitude = match rng.below(8) {
    0 => rng.between(37, 38)
    1 => rng.between(-44, -36)
    else => rng.between(-3, 6)
  }

  var constants = List<Text>()
  for power in 0..rng.between(1, 5) {
    term_magnitude = reading_magnitude - if rng.chance(0.5) { 0 } else { rng.below(12) }
    magnitude = term_magnitude - (count_magnitude * F64(power)).to_int_clamped(0, 99)
    constants.push(if rng.chance(0.1) { "0.0" } else { constant(edit rng, magnitude) })
  }

  budget = "{rng.between(1, 999)}e{reading_magnitude - 2 - rng.below(9)}"
  arithmetic = ["float32", "float32-fused"][rng.below(2)]
  Sensor { constants, first, last: first + width, budget, arithmetic }
}

// Either kind of sensor, with a size of noise that equals one of its constants, or is above them
// all.
pub fn sensor_with_size(edit rng: Rng) -> Sensor {
  drawn = if rng.chance(0.3) { sensor(edit rng) } else { float_sensor(edit rng) }
  size = if rng.chance(0.3) { "1e300" } else { drawn.constants[rng.below(drawn.constants.size)] }
  Sensor { ..drawn, zero_below: size.trim_prefix("-") }
}

// A short curve whose upper terms are noise, each worth most of the budget or a little more. In
// floats, a large offset takes up some of the budget too.
pub fn noisy_sensor(edit rng: Rng) -> Sensor {
  whole = [0, 10, 3_000_000][rng.below(3)] + rng.between(1, 9)
  var constants: List<Text> = ["{whole}.{rng.below(100)}", "{rng.between(100, 999)}e-3"]
  for power in 2..rng.between(3, 5) {
    constants.push("{["", "", "", "-"][rng.below(4)]}{rng.between(15, 42)}e-{power + 2}")
  }

  Sensor {
    constants,
    first: [-10, 0, 8][rng.below(3)],
    last: 10,
    budget: "0.4",
    arithmetic: ["exact", "float32", "float32-fused"][rng.below(3)],
    zero_below: "0.01",
  }
}

// A curve of short constants, plus a ripple that's small in the range though its terms aren't. So
// the short constants may keep the budget, but only all together. Some curves end with noise.
pub fn nearly_short_sensor(edit rng: Rng) -> Sensor {
  first = rng.between(20, 100)
  length = rng.between(1, 4)
  var ripple: List<F64> = [rng.float() * F64(10).powi(1 - length)]
  for _ in 0..rng.between(2, 4) {
    root = F64(rng.between(first, 128))
    ripple = List.filled_by(ripple.size + 1, power => {
      (ripple.get(power) else 0.0) - (ripple.get(power - 1) else 0.0) / root
    })
  }

  var constants = List.filled_by(ripple.size, power => {
    figures = rng.between(Int(10).pow(length - 1), Int(10).pow(length) - 1) * [1, -1][rng.below(2)]
    "{F64.from_decimal(figures, 2 - length - 2 * power) + ripple[power]}"
  })

  has_noise = rng.chance(0.3)
  if has_noise {
    constants.push("{rng.between(100, 999)}e-{length + 2 * ripple.size + 4}")
  }

  Sensor {
    constants,
    first,
    last: 128,
    budget: "{rng.between(1, 99)}e{-1 - length}",
    arithmetic: ["exact", "float32", "float32-fused"][rng.below(3)],
    zero_below: if has_noise { "1e-{2 * ripple.size + 2}" } else { "0" },
  }
}

// A curve for Stet to generate, with no seed. Its short constants and round budgets give ties that
// the long constants above seldom do, and a curve that fails can be shrunk.
pub data SmallCurve<size> {
  constants: [SmallConstant; size],
  first: i8,
  width: u8,
  hundredths: u16,
}

// It has up to five digits, and is scaled to suit its power.
pub data SmallConstant { digits: i16, shift: Shift }
pub type Shift = Int where 0 <= it <= 3

pub fn SmallCurve.sensor(self) -> Sensor {
  Sensor {
    constants: List.filled_by(size, power => {
      "{@constants[power].digits}e-{@constants[power].shift + 2 * power}"
    }),
    first: @first,
    last: Int(@first) + @width,
    budget: "{@hundredths}e-2",
  }
}
