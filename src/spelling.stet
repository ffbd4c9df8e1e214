// Shorter ways to write a number.

import ./decimal { Decimal }
import ./number { Number }
import ./band
import ./instrument
import ./terms

// The number `digits` * 10^`exponent`. It has at most 17 digits, which is enough for any double.
pub data Scaled { digits: Int, exponent: Int }

pub fn Scaled.of(value: F64) -> Scaled {
  require value.is_finite()

  (digits, exponent) = value.decimal_digits() else panic("a finite value has digits")
  Scaled { digits, exponent }
}

pub fn Scaled.length(self) -> Size { "{@digits.abs()}".size }

// Cuts the number down to `length` digits. Returns the neighbor that's nearer to zero, and then the
// one that's further from it.
fn Scaled.neighbors(self, length: Int) -> [Scaled; 2] {
  require 1 <= length < @length()

  dropped = @length() - length
  kept = @digits / Int(10).pow(dropped)
  [
    Scaled { digits: kept, exponent: @exponent + dropped },
    Scaled { digits: kept + @digits.sign(), exponent: @exponent + dropped },
  ]
}

// Rounds to `length` digits. A tie goes away from zero.
pub fn Scaled.nearest(self, length: Int) -> Scaled {
  require 1 <= length < @length()

  [inner, outer] = @neighbors(length)
  if "{@digits.abs()}"[length] < '5' { inner } else { outer }
}

fn Scaled.decimal(self) -> Decimal { Decimal(@digits < 0, "{@digits.abs()}", @exponent) }

pub fn Scaled.text(self) -> Text { @decimal().text() }

// Lists the ways that a constant may be printed: 0, its two neighbors at each shorter length, and
// lastly one that has its very value. None is longer than the given text, so 99 never becomes 100.
pub fn alternatives(given: Number) -> List<Number> {
  claim every each in result { each.text.size <= given.text.size }

  full = Scaled.of(given.value)
  var texts: List<Text> = ["0"]
  for length in 1..full.length() {
    invariant every text in texts { text.size <= given.text.size }

    for neighbor in full.neighbors(length) {
      if neighbor.decimal().text_within(given.text.size) is some(text) { texts.push_unique(text) }
    }
  }

  // Several decimals of one length can share a double, so its digits are used only if they're
  // fewer.
  written = Decimal.as_written(given)
  whole = if full.length() < written.length() { full.decimal() } else { written }
  texts.push_unique(whole.text_within(given.text.size) else given.text)
  texts.filter_map(text => read_finite(text))
}

// Rounding up can take a constant past the largest double.
fn read_finite(text: Str) -> Number? {
  claim if result is some(found) { found.text == text }

  number.read(text) catch flaw {
    if flaw is :not_finite { return none }
    panic("a spelling that was made here {flaw.description()}")
  }
}

// Lists each constant's spellings. A term that matters is kept, even where another constant's
// rounding could hide its loss.
pub fn allowed(band: band.Band) -> List<List<Number>> {
  claim result.size == band.given.size
  claim every power, constant in band.given {
    every each in result[power] { each.text.size <= constant.text.size }
  }

  claim every power, spellings in result {
    if terms.matters(band, power) {
      every each in spellings { not instrument.stores_as_zero(each, band.arithmetic) }
    }
  }

  // Nothing else is left out.
  claim every power, constant in band.given {
    any alternatives(asked) returned spellings {
      identical(asked, constant) and every each in spellings {
        (instrument.stores_as_zero(each, band.arithmetic) and terms.matters(band, power))
          or any allowed in result[power] { identical(allowed, each) }
      }
    }
  }

  List.filled_by(band.given.size, power => {
    alternatives(band.given[power]).filter(each => not terms.is_lost(band, power, each))
  })
}
