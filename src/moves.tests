import ./inputs
import ./instrument { Arithmetic }
import ./shorten
import ./spelling

// The only probe is 0, so the search has to find the others that it needs.
fn proposed(texts: Str, last: Int, budget: Str, arithmetic: Arithmetic) -> Text {
  band = inputs.band(texts, 0, last, budget, arithmetic)
  alternatives = band.given.map(constant => spelling.alternatives(constant))
  start = shorten.given_values(band, alternatives)
  inputs.joined(propose_in_floats(band, Survey(band), alternatives, start, [0]))
}

test "digits that a float doesn't hold are dropped at no cost" {
  expect proposed("0.10000000149011612", 9, "0", :float32) == "0.1"
}

test "a move that breaks the budget away from the probes isn't made" {
  expect proposed("856.47657 0.78734485", 255, "0.0001", :float32) == "856.47657 0.787345"
  expect proposed("856.47657 0.78734485", 255, "0.0001", :float32_fused) == "856.4765 0.787345"
}

// 1e36 is nearer, but 341 of it is too large for a float.
test "a move that overflows isn't made" {
  expect proposed("0 9.97e35", 340, "2e36", :float32) == "0 1e36"
  expect proposed("0 9.97e35", 341, "2e36", :float32) == "0 9.97e35"
}
