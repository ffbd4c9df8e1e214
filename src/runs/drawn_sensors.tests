// Whole runs on drawn sensors.
import random
import server/scenarios
import ../drawn
import ../main { out_of_reach, with_tool }
import ../plain { Sensor }
import ./checker { expect_table, read_table, run_on }

test "what's printed keeps every rule" (seed: u64) with scenarios {
  var rng = random.new(seed)
  sensor = drawn.sensor(edit rng)
  with_tool(() => expect_table(sensor))
}

test "in floats, there's a table or the first refusal, and a needed budget works" (seed: u64)
    with scenarios {
  var rng = random.new(seed)
  sensor = drawn.float_sensor(edit rng)
  with_tool(() => {
    refusal = sensor.refusal() else return expect_table(sensor)
    result = run_on(sensor)
    match refusal {
      :unstorable(power) => {
        expect result.exit_code == 1 and result.stdout == ""
        expect result.stderr.starts_with("trimcal: line {power + 2}: constant c{power} = ")
      }
      :overflow(count) => expect result == out_of_reach("overflows at raw count {count}")
      :over_budget(_, count) => {
        budget = (result.stderr.cut_text("a budget of ").1 else panic("no budget")).cut(' ').0
        expect result == out_of_reach("needs a budget of {budget} at raw count {count}")
        expect plain.digits(budget) <= 6
        expect_table(Sensor { ..sensor, budget })
      }
    }
  })
}

test "a size of noise changes no refusal, and its table keeps every rule" (seed: u64)
    with scenarios {
  var rng = random.new(seed)
  sensor = drawn.sensor_with_size(edit rng)
  with_tool(() => {
    without = run_on(Sensor { ..sensor, zero_below: "0" })
    if without.exit_code == 0 { return expect_table(sensor) }

    expect run_on(sensor) == without
    if without.stderr.cut_text("a budget of ").1 is some(rest) {
      expect_table(Sensor { ..sensor, budget: rest.cut(' ').0 })
    }
  })
}

test "a size that no constant is below changes nothing" (seed: u64) with scenarios {
  var rng = random.new(seed)
  sensor = if rng.chance(0.5) { drawn.sensor(edit rng) } else { drawn.float_sensor(edit rng) }
  least = sensor.constants.min_by(text => plain.value(text).abs()) else panic("there's a constant")
  with_tool(() => {
    expect run_on(Sensor { ..sensor, zero_below: least.trim_prefix("-") }) == run_on(sensor)
  })
}

test "noise is kept only if no table could do without it" (seed: u64) with scenarios {
  var rng = random.new(seed)
  sensor = drawn.noisy_sensor(edit rng)
  with_tool(() => {
    expect_table(sensor)
    result = run_on(sensor)
    expect sensor.missed_zeros(read_table(result.stdout.cut_text("\n\n").0.lines(), sensor)) == []
  })
}

test "a slip in any constant is refused by name, with no table" (seed: u64) with scenarios {
  var rng = random.new(seed), sensor = drawn.sensor(edit rng)
  power = rng.below(sensor.constants.size)
  slip = ["O", "l", ",", "#", "=", "x", "f", "\u{a0}", "−", "..", "ee"][rng.below(11)]
  sensor.constants[power].insert(rng.below(sensor.constants[power].size + 1), slip)
  with_tool(() => {
    result = run_on(sensor)
    expect result.exit_code == 1 and result.stdout == ""
    expect result.stderr.starts_with("trimcal: line {power + 2}: constant c{power} = ")
    expect result.stderr.contains(" has a stray ")
  })
}
