// A slow, plain model of the rules, for other tests to compare with. It works on the texts that a
// user reads and keys in. It imports none of the program, and reads numbers without strtod.

import big { Integer }

pub fn value(text: Str) -> F64 { text.to_float() else panic("{text} isn't a number") }

// The number `sign` `figures` * 10^`exponent`. Its figures don't start with 0.
data Decimal { sign: Text, figures: Text, exponent: Int }

fn Decimal.of(text: Str) -> Decimal {
  lower = text.lower_ascii()
  (mantissa, exponent) = lower.cut('e')
  (whole, fraction) = mantissa.trim_prefix("+").trim_prefix("-").cut('.')
  var figures = "{whole}{fraction else ""}"
  while figures.starts_with("0") { figures = "{figures[1..]}" }
  Decimal {
    sign: if text.starts_with("-") { "-" } else { "" },
    figures,
    exponent: ((exponent else "0").to_int() else panic("an exponent")) - (fraction else "").size,
  }
}

// Tries the point in every place, with an exponent and without one.
fn Decimal.shortest_text(self) -> Text {
  figures = @figures.trim_chars("0")
  exponent = @exponent + @figures.size - figures.size
  var texts: List<Text> = ["{figures}e{exponent}"]
  if exponent >= 0 { texts.push("{figures}{"0".repeat(exponent)}") }
  if -exponent > figures.size { texts.push(".{figures.pad_start(-exponent, '0')}") }
  for point in 0..figures.size {
    power = exponent + figures.size - point
    texts.push("{figures[..point]}.{figures[point..]}{if power == 0 { "" } else { "e{power}" }}")
  }

  "{@sign}{texts.min_by(text => text.size) else panic("there's a text")}"
}

// Significant digits, as NOTES.md counts them.
pub fn digits(text: Str) -> Size {
  figures = Decimal.of(text).figures
  if text.has('.') { figures.size } else { figures.trim_chars("0").size }
}

// Whether a spelling saves a digit other than a trailing zero, or else is the very same decimal.
pub fn is_shorter_or_same(kept: Str, given: Str) -> Bool {
  original = Decimal.of(given)
  if original.figures.is_empty() { return kept == "0" }

  digits(kept) < original.figures.trim_chars("0").size
    or Decimal.of(kept).shortest_text() == original.shortest_text()
}

// Every finite rounding of a constant that's no longer to key in: 0, and down and up at each of its
// digits. The last digit is among them, which gives the constant itself.
pub fn roundings(given: Str) -> List<Text> {
  Decimal { sign, figures, exponent } = Decimal.of(given)
  var texts: List<Text> = ["0"]
  for length in 1..=figures.size {
    down = Integer.parse_decimal(figures[..length]) else panic("figures are digits")
    is_exact = figures[length..].trim_chars("0").is_empty()
    for kept in [down, down.add_int(if is_exact { 0 } else { 1 })] {
      rounded = Decimal { sign, figures: "{kept}", exponent: exponent + figures.size - length }
      text = rounded.shortest_text()
      if text.size <= given.size and text.to_float() is not none { texts.push_unique(text) }
    }
  }

  texts
}

// A constant as a hand table has it: the nearest at this many digits, with a half going away from
// 0, unless that takes more keys.
pub fn by_hand(given: Str, length: Size) -> Text {
  Decimal { sign, figures, exponent } = Decimal.of(given)
  whole = Integer.parse_decimal(figures) else return "0"
  dropped = max(figures.size - length, 0)
  unit = Integer.from_int(10).pow(dropped)
  kept = whole.mul_int(2).add(unit).div_rounded(unit.mul_int(2), :floor) else panic("it isn't 0")
  text = Decimal { sign, figures: "{kept}", exponent: exponent + dropped }.shortest_text()
  if text.size <= given.size { text } else { given }
}

// What a user gives the program.
pub data Sensor {
  constants: List<Text>,
  first: Int,
  last: Int,
  budget: Text,
  arithmetic: Text = "exact",
  zero_below: Text = "0",
}

// The double that a text means, times 2^1074. Doubling a double is exact.
pub fn exactly(text: Str) -> Integer {
  var scaled = value(text), doublings = 0
  while scaled != scaled.floor() {
    scaled *= 2.0
    doublings += 1
  }

  (Integer.from_float(scaled) else panic("a value is finite")).shl(1074 - doublings)
}

// The nearest 32-bit float, on the scale of `exactly`, or none if that's infinite. It has 24 bits,
// none of them worth less than 2^-149, and is below 2^128.
pub fn to_float32(amount: Integer) -> Integer? {
  dropped = max(amount.magnitude.bit_length() - 24, 1074 - 149)
  kept = amount.div_rounded(Integer.from_int(1).shl(dropped), :half_even) else panic("it isn't 0")
  rounded = kept.shl(dropped)
  if rounded.magnitude.bit_length() > 1074 + 128 { none } else { rounded }
}

// What an instrument that works in 32-bit floats reads, or none if that isn't finite. A sum that
// isn't finite never becomes so again.
pub fn float_reading(constants: [Integer], count: Int, arithmetic: Str) -> Integer? {
  x = (try to_float32(Integer.from_int(count).shl(1074))).shr(1074)
  var sum = try to_float32(constants[constants.size - 1])
  for constant in reverse constants[..constants.size - 1] {
    product = if arithmetic == "float32-fused" { sum.mul(x) } else { try to_float32(sum.mul(x)) }
    sum = try to_float32(product.add(try to_float32(constant)))
  }

  sum
}

fn term(coefficient: Integer, power: Size, count: Int) -> Integer {
  coefficient.mul(Integer.from_int(count).pow(power))
}

fn exact_reading(constants: [Integer], count: Int) -> Integer {
  var sum = Integer.from_int(0)
  for power, constant in constants { sum = sum.add(term(constant, power, count)) }
  sum
}

fn all_exactly(texts: [Text]) -> List<Integer> { texts.map(text => exactly(text)) }

// Returns none if the instrument's reading isn't finite.
fn Sensor.error_at(self, given: [Integer], kept: [Integer], count: Int) -> Integer? {
  reading = if @arithmetic == "exact" {
    exact_reading(kept, count)
  } else {
    try float_reading(kept, count, @arithmetic)
  }

  reading.sub(exact_reading(given, count)).abs()
}

// Returns the lowest count whose reading isn't finite.
pub fn Sensor.overflow(self, keyed_in: [Text]) -> Int? {
  (given, kept) = (all_exactly(@constants), all_exactly(keyed_in))
  for count in @first..=@last {
    if @error_at(given, kept, count) is none { return count }
  }

  none
}

// Returns the worst error, on the scale of `exactly`, and the lowest count that has it.
pub fn Sensor.worst(self, keyed_in: [Text]) -> (Integer, Int) {
  (given, kept) = (all_exactly(@constants), all_exactly(keyed_in))
  var worst = (Integer.from_int(0), @first)
  for count in @first..=@last {
    error = @error_at(given, kept, count) else panic("a reading isn't finite")
    if error.compare(worst.0) > 0 { worst = (error, count) }
  }

  worst
}

// Rule 1.
pub fn Sensor.keeps_budget(self, keyed_in: [Text]) -> Bool {
  (given, kept) = (all_exactly(@constants), all_exactly(keyed_in))
  budget = exactly(@budget)

  // Trying the last count first only saves time.
  is_within(@error_at(given, kept, @last), budget)
    and every count in @first..=@last { is_within(@error_at(given, kept, count), budget) }
}

fn is_within(error: Integer?, budget: Integer) -> Bool {
  error is some(finite) and finite.compare(budget) <= 0
}

fn Sensor.matters(self, power: Size) -> Bool {
  [@first, @last].any(count => {
    term(exactly(@constants[power]), power, count).abs().compare(exactly(@budget)) > 0
  })
}

// Whether the instrument stores this text as a finite number, which isn't 0 if its term matters.
fn Sensor.can_store(self, power: Size, text: Str) -> Bool {
  stored = if @arithmetic == "exact" { some(exactly(text)) } else { to_float32(exactly(text)) }
  stored is some(finite) and not (finite.is_zero() and @matters(power))
}

// Rule 3.
pub fn Sensor.keeps_terms(self, keyed_in: [Text]) -> Bool {
  every power in 0..@constants.size { @can_store(power, keyed_in[power]) }
}

pub type Refusal = unstorable(power: Int) | overflow(count: Int) | over_budget(Integer, Int)

// Why there's no table, if there isn't one.
pub fn Sensor.refusal(self) -> Refusal? {
  if @arithmetic == "exact" { return none }
  for power, given in @constants {
    if not @can_store(power, given) { return :unstorable(power) }
  }

  if @overflow(@constants) is some(count) { return :overflow(count) }
  (error, count) = @worst(@constants)
  if error.compare(exactly(@budget)) > 0 { :over_budget(error, count) } else { none }
}

// Rule 5. Lists each rounding of one constant that would save a digit and keep rules 1 and 3.
pub fn Sensor.missed_cuts(self, keyed_in: [Text]) -> List<Text> {
  var missed = List<Text>()
  for power, given in @constants {
    for shorter in roundings(given).filter(text => digits(text) < digits(keyed_in[power])) {
      var changed = copy keyed_in
      changed[power] = shorter
      if @keeps_terms(changed) and @keeps_budget(changed) { missed.push("{given} to {shorter}") }
    }
  }

  missed
}

// Rule 6. Lists each hand table that has fewer digits, and keeps rules 1 and 3.
pub fn Sensor.shorter_by_hand(self, keyed_in: [Text]) -> List<Text> {
  var shorter = List<Text>()
  for length in 1..=(@constants.map(text => text.size).max() else 0) {
    rounded: List<Text> = @constants.map(text => {
      if value(text).abs() < value(@zero_below) { "0" } else { by_hand(text, length) }
    })

    if rounded.sum(text => digits(text)) < keyed_in.sum(text => digits(text))
        and rounded.all(text => text.to_float() is not none)
        and @keeps_terms(rounded)
        and @keeps_budget(rounded) {
      shorter.push_unique(rounded.join(" "))
    }
  }

  shorter
}

// Whether any combination of these texts, one for each constant, keeps rules 1 and 3.
pub fn Sensor.has_table(self, choices: [List<Text>], chosen: [Text] = []) -> Bool {
  if chosen.size == choices.size { return @keeps_budget(chosen) and @keeps_terms(chosen) }
  choices[chosen.size].any(text => @has_table(choices, chosen + [text]))
}

// Whether `--zero-below` asks for this constant to be 0, and rule 3 allows it.
pub fn Sensor.is_droppable_noise(self, power: Size) -> Bool {
  value(@constants[power]).abs() < value(@zero_below) and not @matters(power)
}

// Lists the noise that was kept, though some table has it at 0 along with the rest that's 0. This
// tries every combination of roundings, so it's only for short curves.
pub fn Sensor.missed_zeros(self, keyed_in: [Text]) -> List<Text> {
  var missed = List<Text>()
  for kept, given in @constants {
    if not @is_droppable_noise(kept) or keyed_in[kept] == "0" { continue }

    choices: List<List<Text>> = List.filled_by(keyed_in.size, power => {
      is_zero = power == kept or (@is_droppable_noise(power) and keyed_in[power] == "0")
      if is_zero { ["0"] } else { roundings(@constants[power]) }
    })

    if @has_table(choices) { missed.push(given) }
  }

  missed
}
