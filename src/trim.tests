import random
import ./curve { Counts }
import ./drawn { SmallCurve }
import ./inputs
import ./instrument { Arithmetic }
import ./plain { Sensor }

fn trimmed(
  given: Str,
  first: Int,
  last: Int,
  budget: Str,
  arithmetic: Arithmetic = :exact,
  zero_below: Str = "0",
) -> Text {
  band = inputs.band(given, first, last, budget, arithmetic)
  inputs.joined(trim(band, number.read(zero_below)).constants)
}

test "a larger budget drops more digits" {
  expect trimmed("3.14159265", 0, 9, "0") == "3.14159265"
  expect trimmed("3.14159265", 0, 9, "0.0001") == "3.1416"
  expect trimmed("3.14159265", 0, 9, "0.01") == "3.14"
  expect trimmed("3.14159265", 0, 9, "1") == "3"
  expect trimmed("3.14159265", 0, 9, "4") == "0"
}

test "an error that equals the budget is allowed, and one a hair above it isn't" {
  expect trimmed("1.125", 0, 9, "0.125") == "1"
  expect trimmed("1.125", 0, 9, "0.12499999999999999") == "1.1"
}

test "two cuts that each fit the budget aren't both made" {
  expect trimmed("1.006 2", 0, 1, "0.01") == "1 2"
  expect trimmed("1 2.007", 0, 1, "0.01") == "1 2"
  expect trimmed("1.006 2.007", 0, 1, "0.01") == "1.01 2"
}

test "a tiny coefficient survives just where it matters" {
  expect trimmed("5 0.01 0 3.0001e-15", 0, 65_535, "0.001") == "5 0.01 0 3e-15"
  expect trimmed("5 0.01 0 3.0001e-15", -65_535, 0, "0.001") == "5 0.01 0 3e-15"
  expect trimmed("5 0.01 0 3.0001e-15", 0, 4095, "0.001") == "5 0.01 0 0"
}

// The square term is worth about 0.1 here, which rounding 2.9 up to 3 would make up for.
test "a tiny coefficient survives even if another's rounding could stand in for it" {
  expect trimmed("2.9 0 1e-7", 990, 1010, "0.01") == "2.9 0 1e-7"
}

test "a tiny coefficient survives beside a huge one" {
  expect trimmed("1e30 1.5e-3", 0, 1000, "0.1") == "1e30 0.0015"
}

// Over these counts, either cut alone costs about 0.1, but together they cost under 0.002.
test "two cuts are made together if their errors cancel" {
  expect trimmed("3.1 1.999", 99, 101, "0.01") == "3 2"
}

// Rounding to "10 0.01 1e-5" costs 1.125 at the count 1500, but under 1.1248 at every probe.
test "an error between the probes is caught" {
  probes = shorten.first_probes(Counts { first: 0, last: 3100 })
  expect probes.all(probe => (probe - 1500).abs() >= 47)
  expect trimmed("10.9 0.0103 9.9e-6", 0, 3100, "1.1251") == "10 0.01 1e-5"
  expect trimmed("10.9 0.0103 9.9e-6", 0, 3100, "1.1249") == "11 0.01 1e-5"
}

fn expect_rules(sensor: Sensor) {
  band = inputs.band_of(sensor)
  size = number.read(sensor.zero_below)
  result = trim(band, size) catch e {
    expect sensor.refusal() == match e {
      :too_large(power) | :too_small(power) => plain.Refusal.unstorable(power)
      :overflow(count) => :overflow(count)
      :over_budget(worst) => :over_budget(worst.error, worst.count)
    }

    return
  }

  kept = inputs.texts_of(result.constants)
  expect sensor.refusal() is none
  expect sensor.keeps_budget(kept) and sensor.keeps_terms(kept)
  expect sensor.missed_cuts(kept) == []
  expect sensor.shorter_by_hand(kept) == []
  expect every power, given in sensor.constants { kept[power].size <= given.size }
}

test "small constants keep the budget, and none could be shorter" (small: SmallCurve<4>) {
  expect_rules(small.sensor())
}

test "two constants get the fewest digits of any pair of spellings" (small: SmallCurve<2>) {
  sensor = small.sensor()
  kept = number.total_digits(trim(inputs.band_of(sensor), number.zero()).constants)
  for offset in plain.roundings(sensor.constants[0]) {
    for gain in plain.roundings(sensor.constants[1]) {
      if plain.digits(offset) + plain.digits(gain) >= kept { continue }
      expect not (sensor.keeps_terms([offset, gain]) and sensor.keeps_budget([offset, gain]))
    }
  }
}

test "constants of real length keep the budget, and none could be shorter" (seed: u64) {
  var rng = random.new(seed)
  expect_rules(drawn.sensor(edit rng))
}

test "in floats, a sensor keeps the same rules or gets its first refusal" (seed: u64) {
  var rng = random.new(seed)
  expect_rules(drawn.float_sensor(edit rng))
}

test "a curve that's near short constants gets no more digits than a hand table" (seed: u64) {
  var rng = random.new(seed)
  expect_rules(drawn.nearly_short_sensor(edit rng))
}

// 7.1e-46 and 8e-46 are both stored as the smallest float, and 7e-46 as 0. The offset swallows
// these terms either way, so only rule 3 tells them apart.
test "a coefficient that matters is never given a spelling that's stored as 0" {
  expect trimmed("1 -7.1e-46 7.1e-46", 1, 1, "0", :float32) == "1 -8e-46 8e-46"
  expect trimmed("1 -7.1e-46 7.1e-46", 1, 1, "1e-45", :float32) == "1 0 0"
}

test "noise that matters is kept, and the rest of the noise is still 0" {
  kind = each(Arithmetic.all)
  expect trimmed("5 0.01 1e-16 3.0001e-15", 0, 65_535, "0.001", kind, "1e-12") == "5 0.01 0 3e-15"
  expect trimmed("2.9 0 1e-7", 990, 1010, "0.01", kind, "1e-6") == "2.9 0 1e-7"
}

// At the count 100, these terms are worth 0.08, 0.04 and 0.05.
test "if the noise is too much for the budget, its smallest terms become 0" {
  expect trimmed("5 8e-4 4e-6 5e-8", 0, 100, "0.1", each(Arithmetic.all), "0.001") == "5 8e-4 0 0"
}

// The two zeros cost 0.12 at the count 100, and rounding the offset up gives 0.04 of that back.
test "noise is 0 if another constant's rounding brings it within the budget" {
  expect trimmed("4.96 6e-4 6e-6", 0, 100, "0.1", each(Arithmetic.all), "0.001") == "5 0 0"
  expect trimmed("5.04 6e-4 6e-6", 0, 100, "0.1", each(Arithmetic.all), "0.001") == "5.1 0 0"
}

// Storing the offset as a float loses 1, and the gain is worth 1.8 more.
test "noise is kept if the instrument's own rounding leaves no room for its loss" {
  expect trimmed("16777217 0.9", 0, 2, "2", :exact, "1") == "16777217 0"
  expect trimmed("16777217 0.9", 0, 2, "2", :float32, "1") == "16777217 0.9"
}

// The search for roundings that make up for these eight zeros gives up before it finds any.
test "noise that's 0 without a size of noise is 0 with one" {
  given = "-0.747425 0.0234297 -2.15516e-5 -1.12269e-9 5.13349e-14 1.42578e-16 -9.00735e-19 "
    + "-2.95308e-24 4.38670e-26 9.72199e-29 -5.33160e-32 -2.91471e-35 -1.31722e-40 7.25672e-43 "
    + "-3.68458e-45 5.71637e-51 3.47e-55 -2.40e-58 -8.19e-62 -1.97e-65 -7.98e-69 -8.48e-72 "
    + "3.98e-75 -2.64e-78"
  size = each("0", "7e-55")
  expect trimmed(given, -2048, 2047, "0.05", :exact, size).ends_with(" 0".repeat(8))
}

test "the rules hold at the limits of a double and of a count" {
  given = each(
    "1.7976931348623157e308 -1.7976931348623157e308",
    "4.9406564584124654e-324 1.5e-323 -2.2250738585072014e-308",
    "1.2345678901234567e300 -0.0 9.8765432109876543e-300",
  )
  first = each(Int.min_value(), -1, Int.max_value() - 2)
  budget = each("0", "5e-324", "1", "1.7976931348623157e308")
  expect_rules(Sensor {
    constants: given.words().map(text => "{text}"),
    first,
    last: first + 2,
    budget,
    arithmetic: each("exact", "float32", "float32-fused"),
    zero_below: each("0", "1e-323", "1.7976931348623157e308"),
  })
}
