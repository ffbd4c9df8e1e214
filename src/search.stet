// Chooses a spelling for each constant. It looks only at a few raw counts, the probes, so its
// answer is a proposal that trim.stet still has to check over the whole range.

part proofs/search

import big { Integer }
import ./curve
import ./exact
import ./number { Number }

// One way to print a constant, and how far it moves the reading at each probe.
data Option { digits: Size, shifts: List<Integer> }

data Pick { power: Size, option: Size }

// A change to the current picks, with the digits that it saves and the worst error that it leaves.
data Move { picks: List<Pick>, saving: Int, error: Integer }

type Search {
  options: List<List<Option>>,  // for each power
  picked: List<Size>,           // for each power, which of its options is in use
  shifts: List<Integer>,        // for each probe, the sum of the shifts of the options in use
  budget: Integer,
}
  claim @picked.size == @options.size
  claim every power, option in @picked { option < @options[power].size }
  claim every choices in @options {
    every option in choices { option.shifts.size == @shifts.size }
  }
  claim every probe, shift in @shifts {
    shift.value() == total_shift(@options, @picked, probe, @picked.size)
  }

// `alternatives` has a list for each given constant, which ends with a spelling of its very value.
pub fn propose(
  given: [Number],
  alternatives: [List<Number>],
  probes: [Int],
  budget: Integer,
) -> List<Number> {
  require alternatives.size == given.size and alternatives.all(spellings => spellings.size > 0)
  claim result.size == alternatives.size
  claim every power, number in result {
    any each in alternatives[power] { identical(each, number) }
  }

  // Any one spelling with fewer digits would break the budget at a probe.
  claim every power, number in result {
    every each in alternatives[power] {
      if each.digits() < number.digits() {
        any count in probes {
          curve.error_at(given, result.with_item_at(power, each), count, :exact) > budget.value()
        }
      }
    }
  }

  options = List.filled_by(
    given.size,
    power => options_for(given[power], alternatives[power], power, probes),
  )
  var search = Search.new(options, probes.size, budget)

  // Each move saves digits, or saves none and lowers the error, so this ends.
  while (search.gentlest_cut() else search.best_trade()) is some(move) { search.apply(move) }

  chosen = List.filled_by(alternatives.size, power => alternatives[power][search.picked[power]])
  prove every power in 0..given.size {
    every option in 0..alternatives[power].size {
      if search.is_too_far(power, option) {
        any count in probes {
          curve.error_at(
            given,
            chosen.with_item_at(power, alternatives[power][option]),
            count,
            :exact,
          ) > budget.value()
        }
      }
    }
  } by {
    too_far_breaks_budget(search, given, alternatives, chosen, probes, power, option)
  }

  chosen
}

fn options_for(given: Number, spellings: [Number], power: Size, probes: [Int]) -> List<Option> {
  claim are_options_for(result, given, spellings, power, probes)
  claim every at, option in result { option.digits == spellings[at].digits() }

  weights = probes.map(count => Integer.from_int(count).pow(power))
  spellings.map(number => {
    change = curve.change(given, number)
    Option { digits: number.digits(), shifts: weights.map(weight => weight.mul(change)) }
  })
}

// Starts with each constant's last option, which moves no reading.
fn Search.new(take options: List<List<Option>>, probe_count: Size, take budget: Integer) -> Search {
  proved require every choices in options {
    every option in choices { option.shifts.size == probe_count }
  }

  require options.all(
    choices => choices.size > 0 and choices[choices.size - 1].shifts.all(shift => shift.is_zero())
  )
  claim result.options == old options
    and result.budget == old budget
    and result.shifts.size == probe_count

  picked: List<Size> = options.map(choices => choices.size - 1)
  Search { options, picked, shifts: List.filled(probe_count, Integer.from_int(0)), budget }
}

fn Search.in_use(self, power: Size) -> read Option { @options[power][@picked[power]] }

fn Search.apply(edit self, move: Move) {
  claim @options == old @options and @budget == old @budget and @shifts.size == (old @shifts).size

  for pick in move.picks { @use(pick.power, pick.option) }
}

fn Search.use(edit self, power: Size, option: Size) {
  claim @options == old @options and @budget == old @budget and @shifts.size == (old @shifts).size

  @shifts = plus(minus(@shifts, @in_use(power).shifts), @options[power][option].shifts)
  @picked[power] = option
}

// Of all the ways to shorten one constant within the budget, returns the one that leaves the least
// error. So the digits that matter least go first, and no constant uses up the others' share.
fn Search.gentlest_cut(self) -> Move? {
  claim if result is none {
    every power, options in @options {
      every option in 0..options.size { @rules_out_cut(power, option) }
    }
  }

  var best: Move? = none
  for power, options in @options {
    others = minus(@shifts, @in_use(power).shifts)
    for option, candidate in options {
      invariant if best is none {
        (every lower in 0..power {
          every tried in 0..@options[lower].size { @rules_out_cut(lower, tried) }
        }) and every tried in 0..option { @rules_out_cut(power, tried) }
      }

      saving = @in_use(power).digits - candidate.digits
      if saving <= 0 { continue }

      error = worst_within(others, candidate.shifts, best?.error else @budget) else continue
      if best is some(rival) and error == rival.error and saving <= rival.saving { continue }
      best = Move { picks: [Pick { power, option }], saving, error }
    }
  }

  best
}

// Respells two constants at once, so that their errors may cancel, or one may take a digit back for
// the other to lose two. Returns the trade that saves most digits, and then leaves the least error.
fn Search.best_trade(self) -> Move? {
  zeros = List.filled(@shifts.size, Integer.from_int(0))
  error = worst_within(@shifts, zeros, @budget) else panic("every move keeps to the budget")
  var best = Move { picks: [], saving: 0, error }
  for high in 0..@options.size {
    for low in 0..high { @improve_by_trade(edit best, low, high) }
  }

  if best.picks.is_empty() { none } else { best }
}

fn Search.improve_by_trade(self, edit best: Move, low: Size, high: Size) {
  digits = @in_use(low).digits + @in_use(high).digits
  others = minus(minus(@shifts, @in_use(low).shifts), @in_use(high).shifts)
  for low_option, first in @options[low] {
    with_first = plus(others, first.shifts)
    for high_option, second in @options[high] {
      saving = digits - first.digits - second.digits
      if saving < best.saving { continue }

      error = worst_within(with_first, second.shifts, @budget) else continue
      if saving == best.saving and error.compare(best.error) >= 0 { continue }
      picks = [Pick { power: low, option: low_option }, Pick { power: high, option: high_option }]
      best = Move { picks, saving, error }
    }
  }
}

// Returns the worst error of two lists of shifts together, or none if it's above the limit.
fn worst_within(first: [Integer], second: [Integer], limit: Integer) -> Integer? {
  claim if result is none {
    any probe in 0..min(first.size, second.size) {
      (first[probe].value() + second[probe].value()).abs() > limit.value()
    }
  }

  var worst = Integer.from_int(0)
  for probe, shift in first {
    error = shift.add(second[probe]).abs()
    if error.compare(limit) > 0 { return none }
    if error.compare(worst) > 0 { worst = error }
  }

  worst
}

fn plus(first: [Integer], second: [Integer]) -> List<Integer> {
  require first.size == second.size
  claim result.size == first.size
  claim every probe, sum in result { sum.value() == first[probe].value() + second[probe].value() }

  List.filled_by(first.size, probe => first[probe].add(second[probe]))
}

fn minus(first: [Integer], second: [Integer]) -> List<Integer> {
  require first.size == second.size
  claim result.size == first.size
  claim every probe, rest in result { rest.value() == first[probe].value() - second[probe].value() }

  List.filled_by(first.size, probe => first[probe].sub(second[probe]))
}
