// Shorter ways to write a number.

import ./number { Number }

// The number `digits` * 10^`exponent`. It has at most 17 digits, which is enough for any double.
pub data Scaled { digits: Int, exponent: Int }

pub fn Scaled.of(value: F64) -> Scaled {
  require value.is_finite()

  (digits, exponent) = value.decimal_digits() else panic("a finite value has digits")
  Scaled { digits, exponent }
}

pub fn Scaled.length(self) -> Size { "{@digits.abs()}".size }

// Cuts the number down to `length` digits. Returns the neighbor that's nearer to zero, and then the
// one that's further from it.
fn Scaled.neighbors(self, length: Int) -> [Scaled; 2] {
  require 1 <= length < @length()

  dropped = @length() - length
  kept = @digits / Int(10).pow(dropped)
  [
    Scaled { digits: kept, exponent: @exponent + dropped },
    Scaled { digits: kept + @digits.sign(), exponent: @exponent + dropped },
  ]
}

// Rounds to `length` digits. A tie goes away from zero.
pub fn Scaled.nearest(self, length: Int) -> Scaled {
  require 1 <= length < @length()

  [inner, outer] = @neighbors(length)
  if "{@digits.abs()}"[length] < '5' { inner } else { outer }
}

// Writes the number with an exponent only if that's shorter.
pub fn Scaled.text(self) -> Text {
  if @digits == 0 { return "0" }

  padded = "{@digits.abs()}"
  figures = padded.trim_chars("0")
  point = padded.size + @exponent  // How many places come before the decimal point.
  plain = if point <= 0 {
    "0.{"0".repeat(-point)}{figures}"
  } else if point >= figures.size {
    figures.pad_end(point, '0')
  } else {
    "{figures[..point]}.{figures[point..]}"
  }

  mantissa = if figures.size == 1 { "{figures}" } else { "{figures[..1]}.{figures[1..]}" }
  scientific = "{mantissa}e{point - 1}"
  sign = if @digits < 0 { "-" } else { "" }
  "{sign}{if scientific.size < plain.size { scientific } else { plain }}"
}

// Writes the number in at most `size` characters, as 12e10 if there's no room for 1.2e11.
fn Scaled.text_within(self, size: Size) -> Text? {
  claim if result is some(text) { text.size <= size }

  [@text(), "{@digits}e{@exponent}"].first_where(text => text.size <= size)
}

// Lists the ways that a constant may be printed: 0, its two neighbors at each shorter length, and
// lastly one that has its very value. None is longer than the given text, so 99 never becomes 100.
pub fn alternatives(given: Number) -> List<Number> {
  claim every each in result { each.text.size <= given.text.size }

  full = Scaled.of(given.value)
  var texts: List<Text> = ["0"]
  for length in 1..full.length() {
    invariant every text in texts { text.size <= given.text.size }

    for neighbor in full.neighbors(length) {
      if neighbor.text_within(given.text.size) is some(text) { texts.push_unique(text) }
    }
  }

  texts.push_unique(full.text_within(given.text.size) else given.text)
  texts.filter_map(text => read_finite(text))
}

// Rounding up can take a constant past the largest double.
fn read_finite(text: Str) -> Number? {
  claim if result is some(found) { found.text == text }

  number.read(text) catch flaw {
    if flaw is :not_finite { return none }
    panic("a spelling that was made here {flaw.description()}")
  }
}
