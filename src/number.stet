// Decimal numbers, each with the value that strtod gives its text.

import ./strtod { Strtod }

// Only `read` makes one, so the text that's printed and the value that's checked can't differ.
pub type Number { pub readonly text: Text, pub readonly value: F64 }
  claim @value.is_finite()
  claim is_decimal_text(@text)

// A number that can't be negative, such as a budget or the SIZE of --zero-below.
pub type Amount = Number where it.value >= 0.0

pub spec fn is_decimal_text(text: Str) -> Bool {
  text.size > 0 and every byte in text.bytes { byte is '0'..='9' | '+' | '-' | '.' | 'e' | 'E' }
}

// Why a text isn't a Number.
pub type Flaw = empty | stray(character: Char, at: Size) | not_finite | too_small

pub fn Flaw.description(self) -> Text {
  match self {
    :empty => "has no value"
    :stray(character, at) => "has a stray {identify(character)} at character {at + 1}"
    :not_finite => "isn't finite"
    :too_small => "is so small that it would be read as 0"
  }
}

// A character outside ASCII may be invisible, or look just like a minus sign, so it gets its code.
pub fn identify(character: Char) -> Text {
  match character {
    ' ' => "space"
    '!'..='~' => "'{character}'"
    else => "U+{Int(character).hex(4).upper_ascii()}"
  }
}

const decimal_characters = ascii_set("0123456789+-.eE")

pub fn read(text: Str) -> Number fails Flaw {
  // strtod consumed the whole text, and the Number holds just that text and strtod's value.
  claim if succeeds {
    result.text == text
      and any Strtod.parse(asked) returned parsed {
        asked == text and parsed.consumed == text.size and identical(parsed.value, result.value)
      }
  }

  // A good number is never refused. Whether a 0 is too small a number is left to the tests.
  claim if is_decimal_text(text) {
    any Strtod.parse(asked) returned _ { asked == text }
  }

  claim every Strtod.parse(_) returned parsed {
    if is_decimal_text(text) and parsed.consumed == text.size and parsed.value.is_finite() {
      succeeds or (parsed.value == 0.0 and fails :too_small)
    }
  }

  if text.is_empty() { fail Flaw.empty }
  parsed = Strtod.parse(text)
  is_whole = parsed.consumed == text.size
  if is_whole and not parsed.value.is_finite() { fail Flaw.not_finite }

  // strtod also takes leading spaces and hexadecimal, and would read the slip "0x12" as 18.
  decimal_size = text.bytes.skip(0, decimal_characters)
  if decimal_size < text.size { fail stray(text, decimal_size) }
  if not is_whole { fail stray(text, parsed.consumed) }
  if parsed.value == 0.0 and significant_digits(text) > 0 { fail Flaw.too_small }

  Number { text, value: parsed.value }
}

pub fn zero() -> Number {
  claim result.text == "0" and result.digits() == 0

  read("0") catch flaw { panic("0 {flaw.description()}") }
}

pub spec fn are_zero_at(numbers: [Number], places: [Size]) -> Bool {
  every at, each in numbers {
    if places.has(at) { each.text == "0" and each.digits() == 0 }
  }
}

// Everything before `at` is ASCII, so it counts both bytes and characters.
fn stray(text: Str, at: Size) -> Flaw {
  (character, _) = text.bytes.decode_char(at) else panic("a character starts after ASCII text")
  :stray(character, at)
}

// Unlike ==, this tells a proof that either number can stand in for the other.
pub fn Number.is_same(self, other: Number) -> Bool {
  claim result == identical(self, other)

  @text == other.text and @value.bits() == other.value.bits()
}

pub fn Number.digits(self) -> Size { significant_digits(@text) }

pub fn total_digits(numbers: [Number]) -> Int { numbers.sum(number => number.digits()) }

// Leading zeros don't count, and nor do the zeros that end a whole number such as 1200.
fn significant_digits(text: Str) -> Size {
  (mantissa, _) = text.lower_ascii().cut('e')
  digits = mantissa.bytes.filter(byte => byte.is_digit())
  first = digits.find_where(digit => digit != '0') else return 0
  if mantissa.has('.') { return digits.size - first }
  last = digits.find_last_where(digit => digit != '0') else panic("a digit isn't 0")
  last + 1 - first
}
