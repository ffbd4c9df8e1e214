import ./exact
import ./number

fn numbers(texts: Str) -> List<Number> { texts.words().map(text => number.read(text)) }

test "a breach is at the worst count, and an error that equals the budget isn't one" {
  band = Band.exact(numbers("1 0.25"), Counts { first: -8, last: 4 }, exact.units(2.0))
  expect band.breach(numbers("1 0")) is none
  expect band.breach(numbers("2 0")) == -8
}

test "in floats, the instrument's rounding is a breach, and so is an overflow" {
  counts = Counts { first: 0, last: 400 }
  rounded = Survey(numbers("0.1"), counts, :float32)
  expect Band.in_floats(rounded, exact.units(1e-8)).breach(rounded.given) is none
  expect Band.in_floats(rounded, exact.units(1e-9)).breach(rounded.given) == 0

  huge = Survey(numbers("0 8e35"), counts, :float32)
  expect Band.in_floats(huge, exact.units(1e300)).breach(numbers("0 1e36")) == 341
}
