// Decimal numbers with any number of digits, and how to round and write them.

import ./number { Number }

pub const digits = ascii_set("0123456789")

// The number `figures` * 10^`exponent`. The figures neither start nor end with 0, so 0 has none.
pub type Decimal { is_negative: Bool, figures: Text, exponent: Int }

pub fn Decimal.new(is_negative: Bool, padded: Str, exponent: Int) -> Decimal {
  front = padded.trim_end_chars("0")
  zeros = padded.size - front.size
  Decimal { is_negative, figures: front.trim_start_chars("0"), exponent: exponent + zeros }
}

// Has the fewest digits that read back as this double, which is at most 17.
pub fn Decimal.of(value: F64) -> Decimal {
  require value.is_finite()

  (whole, exponent) = value.decimal_digits() else panic("a finite value has digits")
  Decimal(whole < 0, "{whole.abs()}", exponent)
}

// Takes the digits from the number's text. Those of its double may be different.
pub fn Decimal.as_written(given: Number) -> Decimal {
  // Only a 0 can have an exponent that's too large for an Int.
  if given.value == 0.0 { return Decimal(false, "", 0) }

  lower = given.text.lower_ascii()
  (mantissa, power) = lower.cut('e')
  exponent = (power else "0").to_int() else panic("strtod read this exponent")
  (whole, after_point) = mantissa.trim_prefix("+").trim_prefix("-").cut('.')
  fraction = after_point else ""
  Decimal(given.value < 0.0, "{whole}{fraction}", exponent - fraction.size)
}

pub fn Decimal.length(self) -> Size { @figures.size }

// Cuts the number down to `length` digits. Returns the neighbor that's nearer to 0, and then the
// one that's further from it.
pub fn Decimal.neighbors(self, length: Size) -> [Decimal; 2] {
  require length < @length()

  front = @figures[..length]
  exponent = @exponent + @length() - length
  [Decimal(@is_negative, front, exponent), Decimal(@is_negative, plus_one(front), exponent)]
}

// Rounds to at most `length` digits. A half goes away from 0.
pub fn Decimal.nearest(self, length: Size) -> Decimal {
  if length >= @length() { return self }

  [inner, outer] = @neighbors(length)
  if @figures[length] < '5' { inner } else { outer }
}

// Writes the number with an exponent only if that's shorter.
pub fn Decimal.text(self) -> Text {
  if @figures.is_empty() { return "0" }

  point = @length() + @exponent  // How many places come before the decimal point.
  plain = if point <= 0 {
    "0.{"0".repeat(-point)}{@figures}"
  } else if point >= @length() {
    @figures.pad_end(point, '0')
  } else {
    "{@figures[..point]}.{@figures[point..]}"
  }

  mantissa = if @length() == 1 { "{@figures}" } else { "{@figures[..1]}.{@figures[1..]}" }
  scientific = "{mantissa}e{point - 1}"
  "{@sign()}{if scientific.size < plain.size { scientific } else { plain }}"
}

// Writes the number in at most `size` characters, as 12e10 if there's no room for 1.2e11.
pub fn Decimal.text_within(self, size: Size) -> Text? {
  claim if result is some(text) { text.size <= size }

  [@text(), "{@sign()}{@figures}e{@exponent}"].first_where(text => text.size <= size)
}

fn Decimal.sign(self) -> Str {
  if @is_negative { "-" } else { "" }
}

// Reads a Decimal's text through strtod. Rounding can take a number out of a double's range, so one
// that's too small becomes 0, and one that's too large gives none.
pub fn read_back(text: Str) -> Number? {
  claim if result is some(found) {
    found.text == text or (found.text == "0" and number.read failed :too_small)
  }

  claim if result is some(found) { found.text.size <= text.size }

  number.read(text) catch flaw {
    match flaw {
      :not_finite => return none
      :too_small => number.zero()
      :empty | :stray(_, _) => panic("a number that was written here {flaw.description()}")
    }
  }
}

// Adds one to a whole number's digits. No digits at all stand for 0.
pub fn plus_one(figures: Str) -> Text {
  rest = figures.trim_end_chars("9")
  zeros = "0".repeat(figures.size - rest.size)
  if rest.is_empty() { return "1{zeros}" }
  "{rest[..rest.size - 1]}{Char(rest[rest.size - 1] + 1)}{zeros}"
}
