// Why the search leaves no cut unmade: its shifts always add up to the curve's real error.

part of search

// How far an option moves the reading at a probe. It's 0 if there's no such option or probe.
spec fn shift_of(options: [List<Option>], power: Int, option: Int, probe: Int) -> Int {
  if 0 <= power < options.size
      and 0 <= option < options[power].size
      and 0 <= probe < options[power][option].shifts.size {
    options[power][option].shifts[probe].value()
  } else {
    0
  }
}

// What the options in use for the lowest `powers` powers add up to.
spec fn total_shift(options: [List<Option>], picked: [Size], probe: Int, powers: Int) -> Int {
  if powers <= 0 or powers > picked.size { return 0 }
  total_shift(options, picked, probe, powers - 1)
    + shift_of(options, powers - 1, picked[powers - 1], probe)
}

// Using this option, and changing nothing else, would break the budget at a probe.
spec fn Search.is_too_far(self, power: Int, option: Int) -> Bool {
  0 <= power < @picked.size and any probe in 0..@shifts.size {
    (
      @shifts[probe].value()
        - shift_of(@options, power, @picked[power], probe)
        + shift_of(@options, power, option, probe)
    ).abs() > @budget.value()
  }
}

// This option either saves no digit, or breaks the budget.
spec fn Search.rules_out_cut(self, power: Int, option: Int) -> Bool {
  if 0 <= power < @options.size and 0 <= option < @options[power].size {
    @options[power][option].digits >= @options[power][@picked[power]].digits
      or @is_too_far(power, option)
  } else {
    true
  }
}

// How far respelling one constant moves the reading.
spec fn term_change(from: Number, to: Number, power: Int, count: Int) -> Int {
  big.power(count, power) * (exact.meaning(to.value) - exact.meaning(from.value))
}

// Respelling one constant moves the reading by just its own term's change.
proof fn reading_with(constants: [Number], power: Int, other: Number, count: Int) {
  require 0 <= power < constants.size
  claim curve.reading(constants.with_item_at(power, other), count)
    == curve.reading(constants, count) + term_change(constants[power], other, power, count)

  if power > 0 { reading_with(constants[1..], power - 1, other, count) }
}

// A reading is also the lower terms' reading plus the top term.
proof fn reading_by_last(constants: [Number], count: Int) {
  require constants.size > 0

  spec top = constants.size - 1
  claim curve.reading(constants, count)
    == curve.reading(constants[..top], count)
      + big.power(count, top) * exact.meaning(constants[top].value)

  if constants.size > 1 { reading_by_last(constants[1..], count) }
}

spec fn are_options_for(
  options: [Option],
  given: Number,
  spellings: [Number],
  power: Int,
  probes: [Int],
) -> Bool {
  options.size == spellings.size and every at, option in options {
    option.shifts.size == probes.size and every probe, count in probes {
      option.shifts[probe].value() == term_change(given, spellings[at], power, count)
    }
  }
}

// What the search works out from its shifts is true of the curve itself.
proof fn too_far_breaks_budget(
  search: Search,
  given: [Number],
  alternatives: [List<Number>],
  chosen: [Number],
  probes: [Int],
  power: Int,
  option: Int,
) {
  require search.options.size == given.size == alternatives.size == chosen.size
    and search.shifts.size == probes.size
  require every each in 0..given.size {
    are_options_for(search.options[each], given[each], alternatives[each], each, probes)
  }

  require every each in 0..given.size {
    identical(chosen[each], alternatives[each][search.picked[each]])
  }

  require 0 <= power < given.size and 0 <= option < alternatives[power].size
  claim if search.is_too_far(power, option) {
    any count in probes {
      curve.error_at(given, chosen.with_item_at(power, alternatives[power][option]), count, :exact)
        > search.budget.value()
    }
  }

  prove every probe, count in probes {
    curve.error_at(given, chosen.with_item_at(power, alternatives[power][option]), count, :exact)
      == (
        search.shifts[probe].value()
          - shift_of(search.options, power, search.picked[power], probe)
          + shift_of(search.options, power, option, probe)
      ).abs()
  } by {
    total_is_the_difference(search, given, alternatives, chosen, probes, probe, given.size)
    reading_with(chosen, power, alternatives[power][option], count)
  }
}

proof fn total_is_the_difference(
  search: Search,
  given: [Number],
  alternatives: [List<Number>],
  chosen: [Number],
  probes: [Int],
  probe: Int,
  powers: Int,
) {
  require search.options.size == given.size == alternatives.size == chosen.size
  require every each in 0..given.size {
    are_options_for(search.options[each], given[each], alternatives[each], each, probes)
  }

  require every each in 0..given.size {
    identical(chosen[each], alternatives[each][search.picked[each]])
  }

  require 0 <= probe < probes.size and 0 <= powers <= given.size
  claim total_shift(search.options, search.picked, probe, powers)
    == curve.reading(chosen[..powers], probes[probe])
      - curve.reading(given[..powers], probes[probe])

  if powers > 0 {
    total_is_the_difference(search, given, alternatives, chosen, probes, probe, powers - 1)
    reading_by_last(chosen[..powers], probes[probe])
  }
}
