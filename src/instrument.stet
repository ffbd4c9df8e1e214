// How an instrument stores its constants, and works out a reading in 32-bit floats.

import ./number { Number }

pub table Arithmetic | label: Str {
  exact              | "exact"
  float32            | "float32"
  float32_fused      | "float32-fused"
}

// Left to itself, the command line would also take float32_fused.
pub Arithmetic is Shown, FromText {
  misfit = "must be exact, float32 or float32-fused"

  fn text(self) -> Text { @label }
  fn read(text: Str) -> Arithmetic? { Arithmetic.all.first_where(kind => kind.label == text) }
}

pub fn store(constant: Number) -> F32 { F32(constant.value) }

pub fn stores_as_zero(constant: Number, arithmetic: Arithmetic) -> Bool {
  if arithmetic is :exact { constant.value == 0.0 } else { store(constant) == 0.0 }
}

// Horner's rule, from the last constant down to the constant term, which comes first in the list.
pub spec fn reading(stored: [F32], count: Int, arithmetic: Arithmetic) -> F32 {
  if count < Int.min_value() or count > Int.max_value() { return F32.nan() }  // No run has these.
  if stored.size == 0 { return 0.0 }
  if stored.size == 1 { return stored[0] }

  higher = reading(stored[1..], count, arithmetic)
  if arithmetic is :float32_fused {
    higher.mul_add(F32(count), stored[0])
  } else {
    higher * F32(count) + stored[0]
  }
}

pub inline fn read(stored: [F32], count: Int, arithmetic: Arithmetic) -> F32 {
  claim identical(result, reading(stored, count, arithmetic))

  x = F32(count)
  var sum = stored.last() else return 0.0
  for power in reverse 0..stored.size - 1 {
    invariant identical(sum, reading(stored[power..], count, arithmetic))

    constant = stored[power]
    sum = if arithmetic is :float32_fused { sum.mul_add(x, constant) } else { sum * x + constant }
  }

  sum
}
