// These tests call the real strtod.

test "decimal spellings are read" {
  expect read("1.25").value == 1.25
  expect read("-3.9083E-003").value == -0.0039083
  expect read("+.5").value == 0.5
  expect read("7.").value == 7.0
  expect read("0e999").value == 0.0
  expect read("5e-324").value == F64.from_bits(1)
  expect read("1.7976931348623157e308").value == F64.max_value()
  expect read("0.{"3".repeat(5000)}").value == 1.0 / 3.0
}

test "any finite value reads back from its text" (value: F64) {
  if value.is_finite() { expect read("{value}").value == value }
}

test "a stray character is refused, with its place" {
  expect read("1.2O5") fails :stray('O', 3)
  expect read("1,25") fails :stray(',', 1)
  expect read("1.2.5") fails :stray('.', 3)
  expect read("1.25e") fails :stray('e', 4)
  expect read("1.25f") fails :stray('f', 4)
  expect read("1 25") fails :stray(' ', 1)
  expect read("1.2\05") fails :stray('\0', 3)
  expect read("−1.25") fails :stray('−', 0)
  expect read("-O.5") fails :stray('O', 1)
  expect read("-") fails :stray('-', 0)
}

test "what strtod would take, but isn't decimal, is refused" {
  expect read("0x12") fails :stray('x', 1)
  expect read(" 12") fails :stray(' ', 0)
}

test "a text with no usable value is refused" {
  expect read("") fails :empty
  expect read(each("inf", "-Infinity", "nan", "1e309", "-1e309")) fails :not_finite
  expect read(each("1e-400", "-0.002e-322")) fails :too_small
}

test "a flaw names a character that may not show" {
  expect Flaw.stray('O', 3).description() == "has a stray 'O' at character 4"
  expect Flaw.stray(' ', 4).description() == "has a stray space at character 5"
  expect Flaw.stray('−', 0).description() == "has a stray U+2212 at character 1"
}

test "significant digits are counted" {
  expect read(each("0", "-0.000", "0e10")).digits() == 0
  expect read(each("1200", "0.0012", "-1.2E-10", "012")).digits() == 2
  expect read(each("1.200", "1001", "1200.", "0.01020e5")).digits() == 4
}
