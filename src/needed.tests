import random
import ./plain

fn budget_for(error: F64, extra_units: Int = 0) -> Text? {
  budget(exact.units(error).add_int(extra_units))?.text
}

test "the budget is rounded up, and spelled as an error is" {
  expect budget_for(0.011491601) == "0.0114917"
  expect budget_for(1.19209289e-8) == "1.1921e-8"
  expect budget_for(9.999991) == "10"
}

// The double of 0.1 is above 0.1, and that of 0.3 is below 0.3.
test "what counts is the budget's double" {
  expect budget_for(0.1) == "0.1"
  expect budget_for(0.3) == "0.3"
  expect budget_for(0.3, 1) == "0.300001"
}

test "the budget may be as small or as large as a double allows" {
  expect budget_for(5e-324) == "2.47033e-324"
  expect number.read("2.47032e-324") fails :too_small
  expect budget_for(1.79769e308) == "1.79769e308"
  expect budget_for(1.79769e308, 1) is none
  expect number.read("1.7977e308") fails :not_finite
}

test "a budget allows its own double, and a hair more needs the next" (seed: u64) {
  var rng = random.new(seed)
  digits = each(100_000, 999_999, rng.between(100_000, 999_999))
  exponent = rng.between(-320, 302)
  error = plain.value("{digits}e{exponent}")
  expect budget_for(error)?.to_float() == error
  expect budget_for(error, 1)?.to_float() == plain.value("{digits + 1}e{exponent}")
}
