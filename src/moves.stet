// Shortens a table one move at a time, by cutting one constant or trading digits between two. Moves
// are ranked by looking at a few raw counts, the probes. In exact arithmetic the answer is a
// proposal, which shorten.stet checks over the whole range. In floats each move is checked here.

part proofs/moves

import big { Integer }
import ./band { Band }
import ./curve
import ./exact
import ./instrument
import ./number { Number }
import ./polynomial { evaluate }
import ./survey { Survey }

// One way to print a constant.
type Option { number: Number, digits: Size, units: Integer }
  claim @digits == @number.digits() and @units.value() == exact.meaning(@number.value)

data Probe {
  count: Int,
  target: Integer,             // the given curve's reading
  terms: List<List<Integer>>,  // for each power, what each of its options adds to the reading
  shift: Integer,              // how far the options in use move the exact reading
}

data Pick { power: Size, option: Size }

// A change to the current picks, with the digits that it saves and the worst error that it leaves.
data Move { picks: List<Pick>, saving: Int, error: Integer }

type Search {
  band: read Band,
  options: List<List<Option>>,  // for each power
  picked: List<Size>,           // for each power, which of its options is in use
  kept: List<Number>,           // for each power, that option's number
  probes: List<Probe>,
  budget_units: Integer,
}
  claim @budget_units.value() == exact.meaning(@band.budget.value)
  claim @picked.size == @options.size == @kept.size
  claim every power, option in @picked {
    option < @options[power].size and identical(@kept[power], @options[power][option].number)
  }
  claim every probe in @probes {
    probe.has_terms_of(@options) and probe.has_shift_of(@band.given, @kept)
  }

pub spec fn are_among(kept: [Number], alternatives: [List<Number>]) -> Bool {
  kept.size == alternatives.size and every power, number in kept {
    any each in alternatives[power] { identical(each, number) }
  }
}

// Any one spelling with fewer digits would break the budget somewhere in the range.
pub spec fn are_shortest(kept: [Number], alternatives: [List<Number>], band: Band) -> Bool {
  are_among(kept, alternatives) and every power, number in kept {
    every each in alternatives[power] {
      if each.digits() < number.digits() { not band.holds(kept.with_item_at(power, each)) }
    }
  }
}

// `alternatives` has a list for each given constant. `start` has one spelling from each list, and
// has to keep the budget.
pub fn propose(
  band: Band,
  alternatives: [List<Number>],
  start: [Number],
  probes: [Int],
) -> List<Number> {
  require band.arithmetic is :exact
  require alternatives.size == start.size == band.given.size
  claim are_among(result, alternatives)

  // Any one spelling with fewer digits would break the budget at a probe.
  claim every power, number in result {
    every each in alternatives[power] {
      if each.digits() < number.digits() {
        any count in probes {
          curve.error_at(band.given, result.with_item_at(power, each), count, :exact)
            > exact.meaning(band.budget.value)
        }
      }
    }
  }

  var search = Search.new(band, alternatives, start, probes)
  while search.next_move() is some(move) { search.apply(move) }
  search.kept
}

// Rounding to floats can break the budget at one count in millions, and at another after the next
// move. So each move is checked at every count before it's made, since starting again for each such
// count could go through every combination of spellings. `start` is as for `propose`.
pub fn propose_in_floats(
  band: Band,
  survey: Survey,
  alternatives: [List<Number>],
  start: [Number],
  probes: [Int],
) -> List<Number> {
  proved require survey.is_for(band)
  proved require every count in probes { band.counts.first <= count <= band.counts.last }
  claim are_shortest(result, alternatives, band)

  var search = Search.new(band, alternatives, start, probes)
  while search.next_move() is some(move) {
    invariant every count in search.counts() { band.counts.first <= count <= band.counts.last }

    match search.breach(move, survey) {
      some(count) => search.add_probe(count)
      none => search.apply(move)
    }
  }

  search.kept
}

// Returns a count at which the move would break the budget.
fn Search.breach(self, move: Move, survey: Survey) -> Int? {
  claim if result is some(at) { survey.counts.first <= at <= survey.counts.last }

  if @stored_after(move.picks) == @stored_after([]) { return none }

  var kept = @kept
  for pick in move.picks { kept[pick.power] = @options[pick.power][pick.option].number }
  count = match survey.check(kept, @budget_units) {
    :within => return none
    :above(worst) => worst.count
    :overflow(first) => first
  }

  if @probes.any(probe => probe.count == count) { panic("a move broke the budget at a probe") }
  count
}

fn Search.new(band: Band, alternatives: [List<Number>], start: [Number], probes: [Int]) -> Search {
  require alternatives.size == start.size == band.given.size
  claim identical(result.band, band)
  claim are_options_for(result.options, alternatives) and result.counts() == probes

  options = alternatives.map(spellings => spellings.map(number => {
    Option { number, digits: number.digits(), units: exact.units(number.value) }
  }))

  picked: List<Size> = List.filled_by(start.size, power => {
    alternatives[power].find_where(each => each.is_same(start[power]))
      else panic("the start is among the alternatives")
  })

  kept = List.filled_by(picked.size, power => options[power][picked[power]].number)
  var search = Search { band, options, picked, kept, probes: [], budget_units: band.budget_units() }
  for count in probes { search.add_probe(count) }
  search
}

fn Search.add_probe(edit self, count: Int) {
  claim @counts() == (old self).counts() + [count]

  terms = List.filled_by(@options.size, power => {
    weight = Integer.from_int(count).pow(power)
    @options[power].map(option => weight.mul(option.units))
  })

  target = evaluate(curve.coefficients(@band.given), count)
  shift = evaluate(curve.coefficients(@kept), count).sub(target)
  @probes.push(Probe { count, target, terms, shift })
}

fn Search.in_use(self, power: Size) -> read Option { @options[power][@picked[power]] }

fn Search.stored_after(self, picks: [Pick]) -> List<F32> {
  claim if picks is [only] {
    identical(result, @kept_after(only).map(number => instrument.store(number)))
  }

  var stored = @kept.map(number => instrument.store(number))
  for pick in picks {
    stored[pick.power] = instrument.store(@options[pick.power][pick.option].number)
  }

  stored
}

fn Search.apply(edit self, move: Move) {
  claim @counts() == (old self).counts()

  for pick in move.picks { @use(pick) }
}

fn Search.use(edit self, pick: Pick) {
  claim @counts() == (old self).counts()

  number = @options[pick.power][pick.option].number
  prove every count: Int {
    curve.reading(@kept.with_item_at(pick.power, number), count) - curve.reading(@kept, count)
      == term(number, pick.power, count) - term(@kept[pick.power], pick.power, count)
  } by {
    reading_with(@kept, pick.power, number, count)
  }

  for edit probe in @probes { probe.shift = probe.shift.add(probe.change(@picked, pick)) }
  @picked[pick.power] = pick.option
  @kept[pick.power] = number
}

fn Probe.change(self, picked: [Size], pick: Pick) -> Integer {
  @terms[pick.power][pick.option].sub(@terms[pick.power][picked[pick.power]])
}

// Each move saves digits, or saves none and lowers the error, so the moves run out.
fn Search.next_move(self) -> Move? { @gentlest_cut() else @best_trade() }

// Of all the ways to shorten one constant within the budget, returns the one that leaves the least
// error. So the digits that matter least go first, and no constant uses up the others' share.
fn Search.gentlest_cut(self) -> Move? {
  claim if result is none {
    every power, options in @options {
      every option in 0..options.size { @rules_out_cut(power, option) }
    }
  }

  var best: Move? = none
  for power, options in @options {
    for option, candidate in options {
      invariant if best is none {
        (every lower in 0..power {
          every tried in 0..@options[lower].size { @rules_out_cut(lower, tried) }
        }) and every tried in 0..option { @rules_out_cut(power, tried) }
      }

      saving = @in_use(power).digits - candidate.digits
      if saving <= 0 { continue }

      picks = [Pick { power, option }]
      error = @worst_within(picks, best?.error else @budget_units) else continue
      if best is some(rival) and error == rival.error and saving <= rival.saving { continue }
      best = Move { picks, saving, error }
    }
  }

  best
}

// Respells two constants at once, so that their errors may cancel, or one may take a digit back for
// the other to lose two. Returns the trade that saves most digits, and then leaves the least error.
fn Search.best_trade(self) -> Move? {
  error = @worst_within([], @budget_units) else panic("every move keeps to the budget")
  var best = Move { picks: [], saving: 0, error }
  for high in 0..@options.size {
    for low in 0..high { @improve_by_trade(edit best, low, high) }
  }

  if best.picks.is_empty() { none } else { best }
}

fn Search.improve_by_trade(self, edit best: Move, low: Size, high: Size) {
  digits = @in_use(low).digits + @in_use(high).digits
  for low_option, first in @options[low] {
    for high_option, second in @options[high] {
      saving = digits - first.digits - second.digits
      if saving < best.saving { continue }

      picks = [Pick { power: low, option: low_option }, Pick { power: high, option: high_option }]
      error = @worst_within(picks, @budget_units) else continue
      if saving == best.saving and error.compare(best.error) >= 0 { continue }
      best = Move { picks, saving, error }
    }
  }
}

// Returns the worst error that these picks would leave at a probe, or none if it's above the limit.
fn Search.worst_within(self, picks: [Pick], limit: Integer) -> Integer? {
  claim if result is none and picks is [only] { @is_too_far(only, limit.value()) }

  var worst = Integer.from_int(0)
  for probe in @probes {
    error = try @error_after(picks, probe)
    if error.compare(limit) > 0 { return none }
    if error.compare(worst) > 0 { worst = error }
  }

  worst
}

// Returns none if the reading wouldn't be finite.
fn Search.error_after(self, picks: [Pick], probe: Probe) -> Integer? {
  proved require probe.has_terms_of(@options) and probe.has_shift_of(@band.given, @kept)
  claim if picks is [only] {
    match result {
      some(error) => error.value()
        == curve.error_at(@band.given, @kept_after(only), probe.count, @band.arithmetic)
      none => not curve.is_finite_at(@kept_after(only), probe.count, @band.arithmetic)
    }
  }

  if @band.arithmetic is not :exact {
    reading = instrument.read(@stored_after(picks), probe.count, @band.arithmetic)
    return exact.distance(F64(reading), probe.target)
  }

  var shift = probe.shift
  for done, pick in picks {
    invariant if picks is [only] {
      shift.value() + probe.target.value()
        == curve.reading(if done == 0 { @kept } else { @kept_after(only) }, probe.count)
    }

    shift = shift.add(probe.change(@picked, pick))
    proof reading_with(@kept, pick.power, @options[pick.power][pick.option].number, probe.count)
  }

  shift.abs()
}
