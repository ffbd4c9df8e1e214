// Why the search leaves no cut unmade: its shifts always add up to the curve's real error.

part of moves

spec fn are_options_for(options: [List<Option>], alternatives: [List<Number>]) -> Bool {
  options.size == alternatives.size and every power, spellings in alternatives {
    options[power].size == spellings.size
      and every at, number in spellings { identical(options[power][at].number, number) }
  }
}

spec fn Search.counts(self) -> [Int] { @probes.map(probe => probe.count) }

spec fn Probe.has_terms_of(self, options: [List<Option>]) -> Bool {
  @terms.size == options.size and every power, choices in options {
    @terms[power].size == choices.size and every at, option in choices {
      @terms[power][at].value() == term(option.number, power, @count)
    }
  }
}

spec fn Probe.has_shift_of(self, given: [Number], kept: [Number]) -> Bool {
  @target.value() == curve.reading(given, @count)
    and @shift.value() == curve.reading(kept, @count) - @target.value()
}

spec fn Search.kept_after(self, pick: Pick) -> [Number] {
  if pick.power >= @options.size or pick.option >= @options[pick.power].size { return @kept }
  @kept.with_item_at(pick.power, @options[pick.power][pick.option].number)
}

// Using this option, and changing nothing else, would break the limit at a probe.
spec fn Search.is_too_far(self, pick: Pick, limit: Int) -> Bool {
  any probe in @probes {
    not curve.is_within_at(@band.given, @kept_after(pick), probe.count, @band.arithmetic, limit)
  }
}

// This option either saves no digit, or breaks the budget.
spec fn Search.rules_out_cut(self, power: Int, option: Int) -> Bool {
  if 0 <= power < @options.size and 0 <= option < @options[power].size {
    @options[power][option].digits >= @options[power][@picked[power]].digits
      or @is_too_far(Pick { power, option }, @budget_units.value())
  } else {
    true
  }
}

spec fn term(constant: Number, power: Int, count: Int) -> Int {
  big.power(count, power) * exact.meaning(constant.value)
}

// Respelling one constant moves the reading by just its own term's change.
proof fn reading_with(constants: [Number], power: Int, other: Number, count: Int) {
  require 0 <= power < constants.size
  claim curve.reading(constants.with_item_at(power, other), count)
    == curve.reading(constants, count)
      + term(other, power, count)
      - term(constants[power], power, count)

  if power > 0 { reading_with(constants[1..], power - 1, other, count) }
}
