// Shortens a table that keeps the budget, for as long as it still does at every raw count.
// moves.stet proposes the shorter tables, and hand.stet may offer a better place to start.

import ./band { Band }
import ./curve { Counts }
import ./hand
import ./judge { Judge }
import ./moves
import ./number { Number }

// The search starts with probes at the ends of this many equal parts of the range. That affects how
// often it has to try again, and never whether the budget holds.
const probe_spans = 32

// Where a search starts: constants that keep the budget together. Those at the powers in `zeros`
// have to stay 0.
pub data Start { constants: List<Number>, zeros: List<Size> }

pub spec fn Start.suits(self, band: Band) -> Bool {
  band.is_table(@constants) and number.are_zero_at(@constants, @zeros)
}

// Any one spelling with fewer digits would break the budget.
pub spec fn is_trimmed(kept: [Number], band: Band, alternatives: [List<Number>]) -> Bool {
  band.is_table(kept)
    and alternatives.size == kept.size
    and every power, spellings in alternatives {
      every each in spellings {
        if each.digits() < kept[power].digits() { not band.holds(kept.with_item_at(power, each)) }
      }
    }
}

// Lists the spellings that a search from here may use. Of two equal moves the search makes the
// earlier, so the start's own spelling, which is listed last, loses a tie.
pub fn Start.spellings(self, alternatives: [List<Number>]) -> List<List<Number>> {
  claim result.size == alternatives.size and every power, spellings in result {
    (every each in spellings {
      identical(each, @constants[power])
        or (not @zeros.has(power) and is_among(each, alternatives[power]))
    }) and (@zeros.has(power) or every each in alternatives[power] { is_among(each, spellings) })
  }

  List.filled_by(alternatives.size, power => {
    own = @constants[power]
    if @zeros.has(power) { return [own] }
    alternatives[power].filter(each => not each.is_same(own)) + [own]
  })
}

spec fn is_among(spelling: Number, spellings: [Number]) -> Bool {
  any each in spellings { identical(each, spelling) }
}

// Picks out each constant's spelling that has its given value.
pub fn given_values(band: Band, alternatives: [List<Number>]) -> List<Number> {
  claim are_given_values(result, band, alternatives)

  List.filled_by(band.given.size, power => {
    alternatives[power].last_where(each => each.value == band.given[power].value)
      else panic("a constant can always keep its value")
  })
}

pub spec fn are_given_values(
  constants: [Number],
  band: Band,
  alternatives: [List<Number>],
) -> Bool {
  constants.size == band.given.size
    and constants.size <= alternatives.size
    and every power, constant in constants {
      constant.value == band.given[power].value and is_among(constant, alternatives[power])
    }
}

// The table for a run without noise: it starts from the given values, and may use every spelling.
pub fn usual_table(judge: Judge, alternatives: [List<Number>]) -> List<Number> {
  proved require judge.band.may_offer(alternatives)
  claim is_trimmed(result, judge.band, alternatives)
  claim if judge.band.arithmetic is :exact { judge.band.holds(result) }
  claim any table_from(_, offered, start) returned found {
    identical(found, result)
      and identical(offered, alternatives)
      and start.zeros.is_empty()
      and are_given_values(start.constants, judge.band, alternatives)
  }

  whole = Start { constants: given_values(judge.band, alternatives), zeros: [] }
  table_from(judge, alternatives, whole)
}

// The search never adds to its start's digits, so the answer has no more than any hand table.
pub fn table_from(judge: Judge, alternatives: [List<Number>], start: Start) -> List<Number> {
  proved require judge.band.may_offer(alternatives) and start.suits(judge.band)
  claim is_trimmed(result, judge.band, alternatives) and number.are_zero_at(result, start.zeros)
  claim if judge.band.arithmetic is :exact { judge.band.holds(result) }

  kept = search_from(judge, alternatives, start)
  constants = hand.find(judge, start.zeros, kept) else return kept
  search_from(judge, alternatives, Start { ..start, constants })
}

fn search_from(judge: Judge, alternatives: [List<Number>], start: Start) -> List<Number> {
  proved require judge.band.may_offer(alternatives) and start.suits(judge.band)
  claim is_trimmed(result, judge.band, alternatives) and number.are_zero_at(result, start.zeros)
  claim if judge.band.arithmetic is :exact { judge.band.holds(result) }

  spellings = start.spellings(alternatives)
  var probes = first_probes(judge.band.counts)
  if judge.survey is some(floats) {
    return moves.propose_in_floats(judge.band, floats, spellings, start.constants, probes)
  }

  loop {
    invariant every count in probes { judge.band.counts.first <= count <= judge.band.counts.last }

    kept = moves.propose(judge.band, spellings, start.constants, probes)
    breach = judge.breach(kept) else return kept

    // No later proposal can break the budget at this count, so the loop ends.
    if probes.has(breach) { panic("the search broke the budget at a probe") }
    probes.push(breach)
  }
}

// The ends come first, since that's where most spellings that are too short show it.
pub fn first_probes(counts: Counts) -> List<Int> {
  claim every count in result { counts.first <= count <= counts.last }

  width = i128(counts.last) - counts.first
  var probes: List<Int> = [counts.last]
  for span in 0..probe_spans {
    probes.push_unique(Int(counts.first + width * span / probe_spans))
  }

  probes
}
