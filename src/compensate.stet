// Finds roundings of the other constants that make up for setting noise to 0. That gives
// shorten.stet a table to start from, when the given values with those zeros break the budget.

import big { Integer }
import ./band { Band }
import ./curve
import ./exact
import ./instrument
import ./judge { Judge }
import ./moves
import ./number { Number }
import ./polynomial { evaluate }

// The combinations multiply with each constant, and forty constants have far too many to rule out.
// So a search gives up after this many steps, divided by the square of the number of constants:
// each step looks at them all, and a run may need a search for each. Every real run uses this
// effort. Tests pass less, to make the search give up on a curve that's short enough to check.
pub const max_effort = 6_000_000

// In floats, it also gives up after this many visits to every count, which can each take half a
// second, or once its glances have found this many probes, which slow down every later step.
const max_surveys = 4
const max_probes = 200

data Option { number: Number, units: Integer }

// The options that are still open to one constant, with both ends included.
data Span { low: Size, high: Size }

// The least and the most that the reading may be at a count.
data Probe { count: Int, least: Integer, most: Integer }

type Compensation {
  band: read Band,
  options: List<List<Option>>,  // for each power, in order of value
  weights: List<Integer>,       // for each power, the most that its constant is multiplied by
  probes: List<Probe> = [],
}

// Returns one of each constant's spellings, or none if no combination is found to keep the budget.
pub fn find(judge: Judge, alternatives: [List<Number>], effort: Size) -> List<Number>? {
  require alternatives.size > 0
  claim if result is some(found) { moves.are_among(found, alternatives) }
  claim if judge.band.arithmetic is not :exact { Judge.breach.calls.size <= max_surveys }

  var search = Compensation(judge.band, alternatives)
  var open: List<List<Span>> = [search.options.map(each => Span { low: 0, high: each.size - 1 })]
  var surveys = 0
  for _ in 0..effort / alternatives.size / alternatives.size {
    spans = try open.pop()
    if search.probes.any(probe => search.rules_out(spans, probe)) { continue }
    if search.widest(spans) is some(power) {
      for part in search.split(power, spans[power]) {
        var narrower = copy spans
        narrower[power] = part
        open.push(narrower)
      }

      continue
    }

    kept =
      List.filled_by(search.options.size, power => search.options[power][spans[power].low].number)
    if judge.band.arithmetic is not :exact {
      if surveys == max_surveys or search.probes.size > max_probes { break }
      if judge.glance(kept) is some(count) {
        search.add_probe(count)
        continue
      }

      surveys += 1
    }

    search.add_probe(judge.breach(kept) else return kept)
  }

  none
}

// A spelling that's stored as infinite is left out, since it gives no finite reading.
fn Compensation.new(band: Band, alternatives: [List<Number>]) -> Compensation {
  claim result.options.size == alternatives.size and every power, options in result.options {
    every option in options {
      any each in alternatives[power] { identical(each, option.number) }
    }
  }

  options = alternatives.map(spellings => {
    spellings
      .filter(number => band.arithmetic is :exact or instrument.store(number).is_finite())
      .sorted_by(number => number.value)
      .map(number => Option { number, units: exact.units(number.value) })
  })

  var search = Compensation {
    band,
    options,
    weights: List.filled_by(options.size, power => band.weight(power)),
  }

  for count in [band.counts.last, band.counts.first] { search.add_probe(count) }
  search
}

fn Compensation.add_probe(edit self, count: Int) {
  target = evaluate(curve.coefficients(@band.given), count)
  budget = @band.budget_units()
  @probes.push(Probe { count, least: target.sub(budget), most: target.add(budget) })
}

// Whether every combination in these spans reads too high at the probe, or every one too low.
fn Compensation.rules_out(self, spans: [Span], probe: Probe) -> Bool {
  @compare_extreme(spans, probe.count, :lowest, probe.most) > 0
    or @compare_extreme(spans, probe.count, :highest, probe.least) < 0
}

type Extreme = lowest | highest

// At any one count, raising a constant only ever moves the reading one way, even with rounding. So
// the lowest and the highest readings come from the ends of the spans.
fn Compensation.compare_extreme(
  self,
  spans: [Span],
  count: Int,
  extreme: Extreme,
  amount: Integer,
) -> Int {
  ends = List.filled_by(spans.size, power => {
    raises = count >= 0 or power % 2 == 0
    if raises == (extreme is :highest) { spans[power].high } else { spans[power].low }
  })

  if @band.arithmetic is :exact {
    units = List.filled_by(ends.size, power => @options[power][ends[power]].units)
    return evaluate(units, count).compare(amount)
  }

  stored = List.filled_by(ends.size, power => instrument.store(@options[power][ends[power]].number))
  reading = F64(instrument.read(stored, count, @band.arithmetic))
  if reading.is_finite() { return exact.units(reading).compare(amount) }
  if reading > 0.0 { 1 } else { -1 }
}

// Returns the undecided constant that can move a reading furthest.
fn Compensation.widest(self, spans: [Span]) -> Size? {
  var best: Size? = none, most = Integer.from_int(-1)
  for power, Span { low, high } in spans {
    if low == high { continue }

    reach = @options[power][high].units.sub(@options[power][low].units).mul(@weights[power])
    if reach.compare(most) > 0 {
      best = power
      most = reach
    }
  }

  best
}

// Splits off the end that's further from the given value. The rest comes last, to be tried first.
fn Compensation.split(self, power: Size, span: Span) -> [Span; 2] {
  Span { low, high } = span
  given = @band.given[power].value
  if given - @options[power][low].number.value > @options[power][high].number.value - given {
    [Span { low, high: low }, Span { low: low + 1, high }]
  } else {
    [Span { low: high, high }, Span { low, high: high - 1 }]
  }
}
