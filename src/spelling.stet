// Shorter ways to write a constant.

import ./band { Band }
import ./decimal { Decimal }
import ./instrument
import ./number { Number }
import ./terms

// Lists the ways that a constant may be printed: 0, its two neighbors at each shorter length, and
// lastly one that has its very value. None is longer than the given text, so 99 never becomes 100.
pub fn alternatives(given: Number) -> List<Number> {
  claim every each in result { each.text.size <= given.text.size }

  full = Decimal.of(given.value)
  var texts: List<Text> = ["0"]
  for length in 1..full.length() {
    invariant every text in texts { text.size <= given.text.size }

    for neighbor in full.neighbors(length) {
      if neighbor.text_within(given.text.size) is some(text) { texts.push_unique(text) }
    }
  }

  // Several decimals of one length can share a double, so its digits are used only if they're
  // fewer.
  written = Decimal.as_written(given)
  whole = if full.length() < written.length() { full } else { written }
  texts.push_unique(whole.text_within(given.text.size) else given.text)
  texts.filter_map(text => decimal.read_back(text))
}

// Lists each constant's spellings. A term that matters is kept, even where another constant's
// rounding could hide its loss.
pub fn allowed(band: Band) -> List<List<Number>> {
  claim result.size == band.given.size
  claim every power, constant in band.given {
    every each in result[power] { each.text.size <= constant.text.size }
  }

  claim every power, spellings in result {
    if terms.matters(band, power) {
      every each in spellings { not instrument.stores_as_zero(each, band.arithmetic) }
    }
  }

  // Nothing else is left out.
  claim every power, constant in band.given {
    any alternatives(asked) returned spellings {
      identical(asked, constant) and every each in spellings {
        (instrument.stores_as_zero(each, band.arithmetic) and terms.matters(band, power))
          or any allowed in result[power] { identical(allowed, each) }
      }
    }
  }

  List.filled_by(band.given.size, power => {
    alternatives(band.given[power]).filter(each => not terms.is_lost(band, power, each))
  })
}
