// Draws constants like those that people inherit. Stet's own generated numbers lean toward small
// ones, so a test takes a seed and draws from that.

import random { Rng }

// A constant of about 10^`magnitude`. Most have 9 to 17 digits, and some have fewer, or more than a
// double holds. Runs of 9 and 0 make carries and exact roundings common.
pub fn constant(edit rng: Rng, magnitude: Int) -> Text {
  length = if rng.chance(0.7) { rng.between(9, 17) } else { rng.between(1, 22) }
  var figures = "{rng.between(1, 9)}"
  while figures.size < length {
    figures.add(match rng.below(12) {
      0 => "9".repeat(rng.between(1, 8))
      1 => "0".repeat(rng.between(1, 8))
      else => "{rng.below(10)}"
    })
  }

  figures.truncate(length)
  sign = ["", "", "-", "-", "+"][rng.below(5)]
  unsigned = match rng.below(4) {
    0 => "{figures}e{magnitude + 1 - length}"
    1 => "{figures[..1]}.{figures[1..]}E{if magnitude < 0 { "-" } else { "+" }}{magnitude.abs().zero_pad(3)}"
    2 if magnitude < 0 => "{["0.", "."][rng.below(2)]}{"0".repeat(-magnitude - 1)}{figures}"
    2 if magnitude + 1 < length => "{figures[..magnitude + 1]}.{figures[magnitude + 1..]}"
    2 => figures.pad_end(magnitude + 1, '0')
    else => "{figures[..1]}.{figures[1..]}e{magnitude}"
  }

  "{sign}{unsigned}"
}
