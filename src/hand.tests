import random
import ./drawn
import ./inputs { numbers }
import ./plain

fn joined(kept: List<Number>?) -> Text? { inputs.joined(try kept) }

fn rounded(texts: Str, length: Size) -> Text? {
  given = numbers(texts)
  joined(table_at(given, given.map(constant => Decimal.as_written(constant)), [], length))
}

test "a half goes away from 0, and trailing zeros are dropped" {
  expect rounded("0.125 -0.125 1.04 -9.96 0.0", 2) == "0.13 -0.13 1 -10 0"
}

// These doubles are those of 0.125, and of the next above 1e23.
test "it's the written digits that are rounded, and not the double's" {
  expect rounded("0.12499999999999999999", 2) == "0.12"
  expect rounded("1.00000000000000000001e23", 18) == "1e23"
}

test "a constant that would take more keys stays as given" {
  expect rounded("99 -95 999 .5", 1) == "99 -95 1e3 .5"
}

test "a rounding may leave a double's range at either end" {
  expect rounded("1 1.75e308", 1) is none
  expect rounded("1 2.48e-324", 1) == "1 0"
}

test "a constant is rounded as the plain model does it" (seed: u64) {
  var rng = random.new(seed)
  given = drawn.constant(edit rng, rng.between(-12, 12))
  for length in 1..=23 {
    text = rounded(given, length) else panic("it's finite")
    expected = plain.by_hand(given, length)
    expect plain.value(text) == plain.value(expected) and text.size <= given.size
    expect plain.digits(text) == plain.digits(expected)
  }
}

test "the shortest table that keeps the budget is found, if it beats its rival" {
  band = inputs.band("1.2345 0.5678", 0, 1, "0.005")
  judge = Judge(band)
  expect joined(find(judge, [], band.given)) == "1.23 0.568"
  expect find(judge, [], numbers("1.234 0.57")) is none
  expect find(judge, [1], band.given) is none
}

// 7e-46 is stored as 0, and 7.1e-46 as the smallest float.
test "a table that loses a term that matters is passed over" {
  band = inputs.band("1 -7.12e-46 7.12e-46", 1, 1, "0", :float32)
  expect joined(find(Judge(band), [], band.given)) == "1 -7.1e-46 7.1e-46"
}
