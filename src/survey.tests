import random
import ./drawn
import ./inputs { numbers }
import ./plain

fn untrimmed(given: Str, first: Int, last: Int) -> Worst {
  band = inputs.band(given, first, last, "0", :float32)
  Survey(band, each(0, 2, halvings)).measure(band.given)
}

fn worst_at(error: F64, count: Int) -> Worst { Worst { error: exact.units(error), count } }

test "a tie goes to the lowest count" {
  expect untrimmed("0 1", -50, 50) == worst_at(0.0, -50)
  expect untrimmed("0 1", 16_777_200, 16_777_300) == worst_at(1.0, 16_777_217)
}

test "a term that's far too small for a double to notice still breaks a tie" {
  expect untrimmed("0 1 1e-300", 16_777_200, 16_777_300).count == 16_777_297
}

test "an overflow is found at its lowest count" {
  expect untrimmed("0 1e36", 0, 4095) fails Overflow { count: 341 }
  expect untrimmed("0 1e36", -400, 400) fails Overflow { count: -400 }
  expect untrimmed("0 1e39", 0, 9) fails Overflow { count: 0 }
}

test "a survey finds what the plain model does, however long its chords are" (seed: u64) {
  var rng = random.new(seed)
  sensor = drawn.float_sensor(edit rng)
  keyed_in = sensor.constants.map(text => {
    roundings = plain.roundings(text)
    if rng.chance(0.7) { text } else { roundings[rng.below(roundings.size)] }
  })

  survey = Survey(inputs.band_of(sensor), rng.below(10))
  kept = inputs.read_all(keyed_in)
  if sensor.overflow(keyed_in) is some(count) {
    expect survey.measure(kept) fails Overflow { count: found } and found == count
    expect survey.check(kept, exact.units(F64.max_value())) == :overflow(count)
    return
  }

  (error, count) = sensor.worst(keyed_in)
  expect survey.measure(kept) == Worst { error, count }
  expect survey.check(kept, error.sub_int(1)) == :above(Worst { error, count })
  expect survey.check(kept, error) == :within
}

// Only 16777217 is misread, by 1.
test "a glance finds a breach at the end of a chord, and may miss one elsewhere" {
  line = numbers("0 1")
  band = inputs.band("0 1", 16_777_210, 16_777_218, "0", :float32)
  expect Survey(band).glance(line, exact.units(0.5)) == 16_777_217
  expect Survey(band).glance(line, exact.units(1.0)) is none
  expect Survey(band, 0).glance(line, exact.units(0.5)) is none
}
