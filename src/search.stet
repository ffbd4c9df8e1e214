// Chooses a spelling for each constant. It looks only at a few raw counts, the probes, so its
// answer is a proposal that trim.stet still has to check over the whole range.

import big { Integer }
import ./curve
import ./number { Number }

// One way to print a constant, and how far it moves the reading at each probe.
data Option { digits: Size, shifts: List<Integer> }

data Pick { power: Size, option: Size }

// A change to the current picks, with the digits that it saves and the worst error that it leaves.
data Move { picks: List<Pick>, saving: Int, error: Integer }

type Search {
  options: List<List<Option>>,  // for each power
  picked: List<Size>,           // for each power, which of its options is in use
  shifts: List<Integer>,        // for each probe, the sum of the shifts of the options in use
  budget: Integer,
}

// `alternatives` has a list for each constant, which ends with a spelling of its given value.
pub fn propose(alternatives: [List<Number>], probes: [Int], budget: Integer) -> List<Number> {
  require alternatives.all(spellings => spellings.size > 0)
  claim result.size == alternatives.size
  claim every power, number in result {
    any each in alternatives[power] { identical(each, number) }
  }

  var search = Search {
    options: List.filled_by(
      alternatives.size,
      power => options_for(alternatives[power], power, probes),
    ),
    picked: alternatives.map(spellings => spellings.size - 1),
    shifts: List.filled(probes.size, Integer.from_int(0)),
    budget,
  }

  // Each move saves digits, or saves none and lowers the error, so this ends.
  while (search.gentlest_cut() else search.best_trade()) is some(move) { search.apply(move) }

  List.filled_by(alternatives.size, power => alternatives[power][search.picked[power]])
}

fn options_for(spellings: [Number], power: Size, probes: [Int]) -> List<Option> {
  given = spellings[spellings.size - 1]
  weights = probes.map(count => Integer.from_int(count).pow(power))
  spellings.map(number => {
    change = curve.change(given, number)
    Option { digits: number.digits(), shifts: weights.map(weight => weight.mul(change)) }
  })
}

fn Search.in_use(self, power: Size) -> read Option { @options[power][@picked[power]] }

fn Search.apply(edit self, move: Move) {
  for Pick { power, option } in move.picks {
    @shifts = plus(minus(@shifts, @in_use(power).shifts), @options[power][option].shifts)
    @picked[power] = option
  }
}

// Of all the ways to shorten one constant within the budget, returns the one that leaves the least
// error. So the digits that matter least go first, and no constant uses up the others' share.
fn Search.gentlest_cut(self) -> Move? {
  var best: Move? = none
  for power, options in @options {
    others = minus(@shifts, @in_use(power).shifts)
    for option, candidate in options {
      saving = @in_use(power).digits - candidate.digits
      if saving <= 0 { continue }

      error = worst_within(others, candidate.shifts, best?.error else @budget) else continue
      if best is some(rival) and error == rival.error and saving <= rival.saving { continue }
      best = Move { picks: [Pick { power, option }], saving, error }
    }
  }

  best
}

// Respells two constants at once, so that their errors may cancel, or one may take a digit back for
// the other to lose two. Returns the trade that saves most digits, and then leaves the least error.
fn Search.best_trade(self) -> Move? {
  zeros = List.filled(@shifts.size, Integer.from_int(0))
  error = worst_within(@shifts, zeros, @budget) else panic("every move keeps to the budget")
  var best = Move { picks: [], saving: 0, error }
  for high in 0..@options.size {
    for low in 0..high { @improve_by_trade(edit best, low, high) }
  }

  if best.picks.is_empty() { none } else { best }
}

fn Search.improve_by_trade(self, edit best: Move, low: Size, high: Size) {
  digits = @in_use(low).digits + @in_use(high).digits
  others = minus(minus(@shifts, @in_use(low).shifts), @in_use(high).shifts)
  for low_option, first in @options[low] {
    with_first = plus(others, first.shifts)
    for high_option, second in @options[high] {
      saving = digits - first.digits - second.digits
      if saving < best.saving { continue }

      error = worst_within(with_first, second.shifts, @budget) else continue
      if saving == best.saving and error.compare(best.error) >= 0 { continue }
      picks = [Pick { power: low, option: low_option }, Pick { power: high, option: high_option }]
      best = Move { picks, saving, error }
    }
  }
}

// Returns the worst error of two lists of shifts together, or none if it's above the limit.
fn worst_within(first: [Integer], second: [Integer], limit: Integer) -> Integer? {
  var worst = Integer.from_int(0)
  for probe, shift in first {
    error = shift.add(second[probe]).abs()
    if error.compare(limit) > 0 { return none }
    if error.compare(worst) > 0 { worst = error }
  }

  worst
}

fn plus(first: [Integer], second: [Integer]) -> List<Integer> {
  List.filled_by(first.size, probe => first[probe].add(second[probe]))
}

fn minus(first: [Integer], second: [Integer]) -> List<Integer> {
  List.filled_by(first.size, probe => first[probe].sub(second[probe]))
}
