fn listed(text: Str) -> Text {
  alternatives(number.read(text)).map(each => each.text).join(" ")
}

test "a number is written the shorter way, and plainly in a tie" {
  expect Scaled.of(-0.0).text() == "0"
  expect Scaled.of(-12.5).text() == "-12.5"
  expect Scaled.of(1200.0).text() == "1200"
  expect Scaled.of(120_000.0).text() == "1.2e5"
  expect Scaled.of(0.0012).text() == "0.0012"
  expect Scaled.of(-0.00012).text() == "-1.2e-4"
  expect Scaled { digits: 100, exponent: -3 }.text() == "0.1"
}

test "each length is rounded both ways" {
  expect listed("1.234") == "0 1 2 1.2 1.3 1.23 1.24 1.234"
  expect listed("-5.77E-007") == "0 -5e-7 -6e-7 -5.7e-7 -5.8e-7 -5.77e-7"
  expect listed("9.96") == "0 9 10 9.9 9.96"
}

test "padding is dropped" {
  expect listed("+2.50000") == "0 2 3 2.5"
  expect listed("-0.000") == "0"
  expect listed("0.1000000000000000055511151231257827") == "0 0.1"
}

test "no spelling is longer than the given one" {
  expect listed("99") == "0 90 99"
  expect listed("123e9") == "0 1e11 2e11 12e10 13e10 123e9"
  expect listed(".5") == "0 .5"
}

test "a spelling that isn't finite is left out" {
  expect listed("1.75e308") == "0 1e308 1.7e308 1.75e308"
}

test "any constant can be kept, and no spelling of it is longer" (bits: u64, generated: F64) {
  for value in [F64.from_bits(bits), generated] {
    if not value.is_finite() { continue }
    given = number.read("{value}")
    found = alternatives(given)
    expect found.last()?.value == value
    expect found.all(each => each.text.size <= given.text.size and each.digits() <= given.digits())
  }
}
