import random
import ./drawn
import ./exact
import ./inputs
import ./plain

fn reading_of(constants: Str, count: Int, arithmetic: Arithmetic) -> F64 {
  F64(read(inputs.numbers(constants).map(constant => store(constant)), count, arithmetic))
}

fn each_kind() -> Arithmetic { each(Arithmetic.float32, Arithmetic.float32_fused) }

// 4097^2 is 16785409, which is halfway between two floats.
test "only float32 rounds the product" {
  expect reading_of("-16785408 4097", 4097, :float32) == 0.0
  expect reading_of("-16785408 4097", 4097, :float32_fused) == 1.0
}

// Rounding to a double first would lose the offset, and leave a tie.
test "a fused step rounds just once" {
  expect reading_of("1e-30 4097", 4097, :float32_fused) == 16785410.0
}

test "a count goes straight to the nearest float, with a tie going to the even one" {
  kind = each_kind()
  expect reading_of("0 1", 16_777_217, kind) == 16777216.0
  expect reading_of("0 1", 16_777_219, kind) == 16777220.0
  expect reading_of("0 1", (1 << 60) + (1 << 36) + 1, kind) == F64((1 << 60) + (1 << 37))
}

// The text is above halfway between two floats, but its double is just halfway.
test "a constant is stored by way of its double" {
  expect reading_of("16777217.0000000001", 0, each_kind()) == 16777216.0
}

test "subnormal floats are kept" {
  expect reading_of("1e-45 1e-45", 2, each_kind()) == F64(F32.from_bits(3))
}

test "a reading matches rounding in whole numbers" (seed: u64) {
  var rng = random.new(seed)
  sensor = drawn.float_sensor(edit rng)
  kind = each_kind()
  found = reading_of(sensor.constants.join(" "), sensor.last, kind)
  constants = sensor.constants.map(text => plain.exactly(text))
  expect plain.float_reading(constants, sensor.last, kind.label)
    == if found.is_finite() { some(exact.units(found)) } else { none }
}
