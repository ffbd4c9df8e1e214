import random
import ./drawn
import ./inputs
import ./plain

fn listed(text: Str) -> Text { inputs.joined(alternatives(number.read(text))) }

test "each length is rounded both ways" {
  expect listed("1.234") == "0 1 2 1.2 1.3 1.23 1.24 1.234"
  expect listed("-5.77E-007") == "0 -5e-7 -6e-7 -5.7e-7 -5.8e-7 -5.77e-7"
  expect listed("9.96") == "0 9 10 9.9 9.96"
}

test "padding is dropped" {
  expect listed("+2.50000") == "0 2 3 2.5"
  expect listed("-0.000") == "0"
  expect listed("0.1000000000000000055511151231257827") == "0 0.1"
}

test "no spelling is longer than the given one" {
  expect listed("99") == "0 90 99"
  expect listed("123e9") == "0 1e11 2e11 12e10 13e10 123e9"
  expect listed(".5") == "0 .5"
}

test "a spelling that isn't finite is left out" {
  expect listed("1.75e308") == "0 1e308 1.7e308 1.75e308"
}

test "any constant can be kept, and no spelling of it is longer" (bits: u64, generated: F64) {
  for value in [F64.from_bits(bits), generated] {
    if not value.is_finite() { continue }
    given = number.read("{value}")
    found = alternatives(given)
    expect found.last()?.value == value
    expect found.all(each => each.text.size <= given.text.size and each.digits() <= given.digits())
  }
}

fn expect_every_rounding(given: Str) {
  found = alternatives(number.read(given))
  roundings = plain.roundings(given)
  for each in found {
    expect each.value == plain.value(each.text) and each.digits() == plain.digits(each.text)
    expect each.text.size <= given.size and plain.is_shorter_or_same(each.text, given)
    expect roundings.any(rounding => plain.value(rounding) == each.value)
  }

  // A rounding is only of use if it's shorter than a spelling of the very same double.
  exact = found[found.size - 1]
  expect exact.value == plain.value(given)
  missing = roundings.filter(rounding => {
    length = plain.digits(rounding)
    length < exact.digits()
      and not found.any(each => each.value == plain.value(rounding) and each.digits() <= length)
  })

  expect missing == []
}

test "the spellings are just the roundings of the given text" (seed: u64) {
  var rng = random.new(seed)
  for magnitude in [rng.between(-3, 3), rng.between(-40, 20), rng.between(-323, 307)] {
    expect_every_rounding(drawn.constant(edit rng, magnitude))
  }
}

// Down here a double holds few digits, so even a short text shares it with others of its length.
test "a subnormal constant has just its own roundings" (seed: u64) {
  var rng = random.new(seed)
  expect_every_rounding("{rng.between(3, 9999)}e{rng.between(-324, -322)}")
}

// These have the least room, and sit where an exponent gains or loses a character.
test "a short constant has every rounding that fits" {
  sign = each("", "-")
  for figures in ["1", "15", "95", "99", "101", "129", "199", "950", "995", "999", "9999"] {
    for exponent in ["", "e1", "e7", "e8", "e9", "e97", "e98", "e99", "e-9", "e-10", "e-12"] {
      for point in ["", ".", ".00"] { expect_every_rounding("{sign}{point}{figures}{exponent}") }
    }
  }
}

test "a constant at a double's limits has every rounding" {
  expect_every_rounding(
    each(
      "1.7976931348623157e308",
      "2.2250738585072014e-308",
      "4.9406564584124654e-324",
      "1.5e-323",
      "9.999999999999999e22",
      "9007199254740993",
      "0.29999999999999999",
    )
  )
}
