import random
import ./inputs
import ./plain { Sensor }

fn found(sensor: Sensor, choices: [List<Text>]) -> List<Text>? {
  alternatives = choices.map(texts => inputs.read_all(texts))
  inputs.texts_of(try find(Judge(inputs.band_of(sensor)), alternatives, max_effort))
}

test "three roundings make up for a lost term where no two would" {
  sensor = Sensor {
    constants: ["1.9", "1.9", "1.9", "0.3"],
    first: 1,
    last: 1,
    budget: "0.01",
    arithmetic: each("exact", "float32", "float32-fused"),
  }

  any_way: List<Text> = ["1", "2", "1.9"]
  expect found(sensor, [any_way, any_way, any_way, ["0"]])?.join(" ") == "2 2 2 0"
  expect found(sensor, [any_way, any_way, ["1", "1.9"], ["0"]]) is none
}

// At the count 0, a gain that's stored as infinite reads as neither too high nor too low.
test "a spelling that overflows doesn't hide one that fits" {
  sign = each("", "-")
  gain = "{sign}3.3e38"
  sensor = Sensor {
    constants: ["1", gain],
    first: 0,
    last: 1,
    budget: "1e35",
    arithmetic: "float32",
  }

  expect found(sensor, [["1", "{sign}3e38"], ["{sign}4e38", gain]]) == sensor.constants
}

test "a table is found just when some combination keeps the budget" (seed: u64) {
  var rng = random.new(seed)
  first = [-12, -10, 0, 8][rng.below(4)]
  constants = List.filled_by(4, power => "{rng.between(-299, 299)}e-{power + rng.below(2)}")
  sensor = Sensor {
    constants,
    first,
    last: first + rng.below([4, 20][rng.below(2)]),
    budget: "{rng.between(1, 40)}",
    arithmetic: ["exact", "float32", "float32-fused"][rng.below(3)],
  }

  // None is 0, since this search knows nothing of rule 3. One constant is forced far from its
  // value.
  var choices = constants.map(text => plain.roundings(text)[1..] + [text])
  forced = rng.below(4)
  choices[forced] = ["1e-{forced}"]
  match found(sensor, choices) {
    some(kept) => {
      expect sensor.keeps_budget(kept)
      expect every power, text in kept { choices[power].has(text) }
    }
    none => expect not sensor.has_table(choices)
  }
}
