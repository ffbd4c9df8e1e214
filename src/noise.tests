import random
import ./drawn
import ./inputs
import ./plain { Sensor }
import ./spelling

fn trimmed(sensor: Sensor, effort: Size) -> List<Text> {
  band = inputs.band_of(sensor)
  var powers = List<Size>()
  for power in 0..band.given.size {
    if sensor.is_droppable_noise(power) { powers.push(power) }
  }

  inputs.texts_of(trim(Judge(band), spelling.allowed(band), powers, effort))
}

fn has_no_noise(sensor: Sensor, kept: [Text]) -> Bool {
  every power, text in kept { text == "0" or not sensor.is_droppable_noise(power) }
}

// With little effort, the search for roundings gives up on a short curve as it does on a long one.
test "however soon the search gives up, the option loses no zeros and no hand table" (seed: u64) {
  var rng = random.new(seed)
  for _ in 0..10 {
    sensor = drawn.noisy_sensor(edit rng)
    effort = [0, rng.below(500)][rng.below(2)]
    kept = trimmed(sensor, effort)
    expect sensor.keeps_budget(kept) and sensor.missed_cuts(kept) == []
    expect sensor.shorter_by_hand(kept) == []

    band = inputs.band_of(sensor)
    without = inputs.texts_of(shorten.usual_table(Judge(band), spelling.allowed(band)))
    if has_no_noise(sensor, without) { expect has_no_noise(sensor, kept) }
  }
}
