test "a number is written the shorter way, and plainly in a tie" {
  expect Decimal.of(-0.0).text() == "0"
  expect Decimal.of(-12.5).text() == "-12.5"
  expect Decimal.of(1200.0).text() == "1200"
  expect Decimal.of(120_000.0).text() == "1.2e5"
  expect Decimal.of(0.0012).text() == "0.0012"
  expect Decimal.of(-0.00012).text() == "-1.2e-4"
  expect Decimal(false, "100", -3).text() == "0.1"
}

test "a text that's out of a double's range reads back as 0, or not at all" {
  expect read_back("-1.5e3")?.text == "-1.5e3"
  expect read_back("2e-324")?.text == "0"
  expect read_back("2e308") is none
}

test "a number keeps its own digits, however it was written" {
  for (given, text) in [
    ("+0012.500E+002", "1250"),
    ("-.30000000000000005", "-0.30000000000000005"),
    ("7e-0000000000000000000000324", "7e-324"),
    ("-0e99999999999999999999", "0"),
  ] {
    expect Decimal.as_written(number.read(given)).text() == text
  }
}

expect plus_one("") == "1"

test "adding one carries" {
  for whole in 0..2100 { expect plus_one("{whole}") == "{whole + 1}" }
}
