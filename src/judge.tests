import ./inputs { numbers }

test "a breach is at the worst count, and an error that equals the budget isn't one" {
  band = inputs.band("1 0.25", -8, 4, "2")
  expect Judge(band).breach(numbers("1 0")) is none
  expect Judge(band).breach(numbers("2 0")) == -8
}

test "in floats, the instrument's rounding is a breach, and so is an overflow" {
  expect Judge(inputs.band("0.1", 0, 400, "1e-8", :float32)).breach(numbers("0.1")) is none
  expect Judge(inputs.band("0.1", 0, 400, "1e-9", :float32)).breach(numbers("0.1")) == 0
  expect Judge(inputs.band("0 8e35", 0, 400, "1e300", :float32)).breach(numbers("0 1e36")) == 341
}
