// Decimal numbers as they're written, with any number of digits.

pub const digits = ascii_set("0123456789")

// Adds one to a whole number's digits. No digits at all stand for 0.
pub fn plus_one(figures: Str) -> Text {
  rest = figures.trim_end_chars("9")
  zeros = "0".repeat(figures.size - rest.size)
  if rest.is_empty() { return "1{zeros}" }
  "{rest[..rest.size - 1]}{Char(rest[rest.size - 1] + 1)}{zeros}"
}

expect plus_one("") == "1"

test "adding one carries" {
  for whole in 0..2100 { expect plus_one("{whole}") == "{whole + 1}" }
}
