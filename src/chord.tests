import random
import ./drawn
import ./plain

fn is_shown_within(reading: F64, limit: F64) -> Bool {
  curve = [3.0, 0.5, 1e-9].map(value => exact.units(value))
  chord = Chord(curve, Counts { first: 900, last: 1100 })
  chord.is_near(reading, 1000, chord.room(exact.units(limit)))
}

// The curve is 503.001 there, and its chord is 503.00101.
test "a chord settles a reading unless its error is near the limit or above it" {
  expect is_shown_within(503.0, 0.00103)
  expect is_shown_within(503.0, F64.max_value())
  expect not is_shown_within(503.0, 0.00099)
  expect not is_shown_within(503.00101, 0.000009)
  expect not is_shown_within(each(F64.infinity(), F64.nan()), F64.max_value())
}

test "a reading is never near if it's one unit above the limit" (seed: u64) {
  var rng = random.new(seed)
  sensor = drawn.float_sensor(edit rng)
  curve = sensor.constants.map(text => plain.exactly(text))
  chord = Chord(curve, Counts { first: sensor.first, last: sensor.last })
  for count in sensor.first..=sensor.last {
    reading = plain.float_reading(curve, count, sensor.arithmetic) else continue
    limit = reading.sub(evaluate(curve, count)).abs().sub_int(1)
    value = exact.nearest_float(reading) else panic("a float fits a double")
    expect not chord.is_near(value, count, chord.room(limit))
  }
}
