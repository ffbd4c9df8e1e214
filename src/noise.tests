import random
import ./curve { Counts }
import ./drawn
import ./instrument { Arithmetic }
import ./plain { Sensor }
import ./spelling
import ./survey { Survey }
import ./terms

fn trimmed(sensor: Sensor, effort: Size) -> List<Text> {
  given = sensor.constants.map(text => number.read(text))
  counts = Counts { first: sensor.first, last: sensor.last }
  budget = plain.exactly(sensor.budget)
  var alternatives = List<List<Number>>(), powers = List<Size>()
  for power, constant in given {
    is_optional = terms.may_drop(constant, power, counts, budget)
    alternatives.push(
      spelling.alternatives(constant).filter(each => is_optional or each.value != 0.0)
    )
    if sensor.is_droppable_noise(power) { powers.push(power) }
  }

  kind = Arithmetic.read(sensor.arithmetic) else panic("a kind")
  kept = if kind is :exact {
    trim(Band.exact(given, counts, budget), alternatives, powers, effort)
  } else {
    trim(Band.in_floats(Survey(given, counts, kind), budget), alternatives, powers, effort)
  }

  kept.map(constant => constant.text)
}

fn has_no_noise(sensor: Sensor, kept: [Text]) -> Bool {
  every power, text in kept { text == "0" or not sensor.is_droppable_noise(power) }
}

// With little effort, the search for roundings gives up on a short curve as it does on a long one.
test "however soon the search gives up, the option loses no zeros and no hand table" (seed: u64) {
  var rng = random.new(seed)
  for _ in 0..10 {
    sensor = drawn.noisy_sensor(edit rng)
    effort = [0, rng.below(500)][rng.below(2)]
    kept = trimmed(sensor, effort)
    expect sensor.keeps_budget(kept) and sensor.missed_cuts(kept) == []
    expect sensor.shorter_by_hand(kept) == []

    without = trimmed(Sensor { ..sensor, zero_below: "0" }, effort)
    if has_no_noise(sensor, without) { expect has_no_noise(sensor, kept) }
  }
}
