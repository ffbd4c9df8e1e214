// Why the search leaves no cut unmade: its shifts always add up to the curve's real error.

part of search

spec fn are_picks_of(picked: [Size], options: [List<Option>]) -> Bool {
  picked.size == options.size and every power, option in picked { option < options[power].size }
}

spec fn chosen(options: [List<Option>], picked: [Size]) -> [Number] {
  if not are_picks_of(picked, options) { return [] }
  range_list(0, options.size).map(power => options[power][picked[power]].number)
}

spec fn Probe.has_terms_of(self, options: [List<Option>]) -> Bool {
  @terms.size == options.size and every power, choices in options {
    @terms[power].size == choices.size and every at, option in choices {
      @terms[power][at].value() == term(option.number, power, @count)
    }
  }
}

spec fn Probe.has_shift_of(self, given: [Number], kept: [Number]) -> Bool {
  @shift.value() == curve.reading(kept, @count) - curve.reading(given, @count)
}

// Using this option, and changing nothing else, would break the budget at a probe.
spec fn Search.is_too_far(self, power: Int, number: Number) -> Bool {
  kept = chosen(@options, @picked)
  0 <= power < kept.size and any probe in @probes {
    not curve.is_within_at(
      @given,
      kept.with_item_at(power, number),
      probe.count,
      @arithmetic,
      @budget.value(),
    )
  }
}

// This option either saves no digit, or breaks the budget.
spec fn Search.rules_out_cut(self, power: Int, option: Int) -> Bool {
  if 0 <= power < @options.size and 0 <= option < @options[power].size {
    @options[power][option].digits >= @options[power][@picked[power]].digits
      or @is_too_far(power, @options[power][option].number)
  } else {
    true
  }
}

spec fn term(constant: Number, power: Int, count: Int) -> Int {
  big.power(count, power) * exact.meaning(constant.value)
}

// Respelling one constant moves the reading by just its own term's change.
proof fn reading_with(constants: [Number], power: Int, other: Number, count: Int) {
  require 0 <= power < constants.size
  claim curve.reading(constants.with_item_at(power, other), count)
    == curve.reading(constants, count)
      + term(other, power, count)
      - term(constants[power], power, count)

  if power > 0 { reading_with(constants[1..], power - 1, other, count) }
}
