// Every finite double is a whole number of units of 2^-1074, the smallest step between doubles. So
// a polynomial in whole raw counts can be worked out in those units with no rounding or overflow.

import big { Integer, Nat }

const unit_bits = 1074

// What IEEE 754 says that a finite double's bits mean, in units.
pub spec fn meaning(value: F64) -> Int {
  bits = Int(value.bits())
  exponent = bits / (1 << 52) % 2048
  fraction = bits % (1 << 52)
  size = if exponent == 0 { fraction } else { ((1 << 52) + fraction) * big.power(2, exponent - 1) }
  if bits >= 1 << 63 { -size } else { size }
}

pub fn units(value: F64) -> Integer {
  require value.is_finite()
  claim result.value() == meaning(value)

  (is_negative, significand, shift) = take_apart(value)
  Integer.from_sign_and_magnitude(is_negative, Nat.from_u64(significand)).shl(shift)
}

// Returns how far a double is from an amount, or none if it isn't finite.
pub fn distance(value: F64, amount: Integer) -> Integer? {
  claim (result is not none) == value.is_finite()
  claim if result is some(gap) { gap.value() == (meaning(value) - amount.value()).abs() }

  if value.is_finite() { units(value).sub(amount).abs() } else { none }
}

// Counts the whole ticks of 2^`scale` units in a double, with no big numbers. Returns none if it
// isn't finite, or has 2^53 ticks or more.
pub inline fn ticks(value: F64, scale: Size) -> Int? {
  claim if result is some(whole) {
    value.is_finite()
      and (meaning(value) - whole * big.power(2, scale)).abs() <= big.power(2, scale)
  }

  (is_negative, significand, shift) = take_apart(value)
  if not value.is_finite() or shift > scale { return none }

  size = if scale - shift >= 53 { 0 } else { Int(significand >> (scale - shift)) }
  proof shifting_loses_a_tick(significand, shift, scale, size)
  if is_negative { -size } else { size }
}

proof fn shifting_loses_a_tick(significand: u64, shift: Size, scale: Size, size: Int) {
  require significand < 1 << 53 and shift <= scale
  require size == if scale - shift >= 53 { 0 } else { Int(significand >> (scale - shift)) }
  claim 0
    <= Int(significand) * big.power(2, shift) - size * big.power(2, scale)
    <= big.power(2, scale)

  dropped = scale - shift
  big.power_of_two_is_shift(min(dropped, 53))
}

// Returns a double's sign, its significand, and how far to shift that left to give units.
inline fn take_apart(value: F64) -> (Bool, u64, Size) {
  claim result.1 < 1 << 53
  claim meaning(value) == (if result.0 { -1 } else { 1 }) * Int(result.1) * big.power(2, result.2)

  bits = value.bits()
  exponent = Int((bits >> 52) & 0x7ff)
  fraction = bits & ((1 << 52) - 1)
  significand = if exponent == 0 { fraction } else { fraction + (1 << 52) }
  (bits >> 63 == 1, significand, max(exponent - 1, 0))
}

// Returns none if the amount is too large for a double.
pub fn nearest_float(amount: Integer) -> F64? {
  amount.divide_to_float(Integer.from_int(1).shl(unit_bits))
}

expect units(F64.from_bits(1)) == Integer.from_int(1)
expect units(-1.5) == Integer.from_int(-3).shl(1073)
expect units(-0.0).is_zero()
expect ticks(-2.75, unit_bits - 1) == -5
expect ticks(1e-300, unit_bits) == 0
expect ticks(1e16, unit_bits) is none
expect ticks(F64.infinity(), 9999) is none
expect nearest_float(units(F64.max_value()).shl(1)) is none

test "a double's units convert back to that double" (bits: u64, generated: F64) {
  for value in [F64.from_bits(bits), generated] {
    if value.is_finite() { expect nearest_float(units(value)) == value }
  }
}
