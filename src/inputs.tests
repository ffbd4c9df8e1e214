// Turns the texts that tests are written in into the program's inputs, and its answers back.

import ./band { Band }
import ./curve { Counts }
import ./instrument { Arithmetic }
import ./number { Number }
import ./plain { Sensor }

pub fn numbers(texts: Str) -> List<Number> { texts.words().map(text => number.read(text)) }

pub fn read_all(texts: [Text]) -> List<Number> { texts.map(text => number.read(text)) }

pub fn texts_of(constants: [Number]) -> List<Text> { constants.map(constant => constant.text) }

pub fn joined(constants: [Number]) -> Text { texts_of(constants).join(" ") }

pub fn band(
  given: Str,
  first: Int,
  last: Int,
  budget: Str,
  arithmetic: Arithmetic = :exact,
) -> Band {
  Band {
    given: numbers(given),
    counts: Counts { first, last },
    budget: number.read(budget),
    arithmetic,
  }
}

pub fn band_of(sensor: Sensor) -> Band {
  arithmetic = Arithmetic.read(sensor.arithmetic) else panic("a sensor has a known arithmetic")
  band(sensor.constants.join(" "), sensor.first, sensor.last, sensor.budget, arithmetic)
}
