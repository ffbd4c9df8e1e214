// Shortens a table that keeps the budget, for as long as it still does at every raw count.
// moves.stet proposes the shorter tables, and hand.stet may offer a better place to start.

import ./band { Band }
import ./curve { Counts }
import ./hand
import ./judge { Judge }
import ./number { Number }
import ./moves

// The search starts with probes at the ends of this many equal parts of the range. That affects how
// often it has to try again, and never whether the budget holds.
const probe_spans = 32

// Constants that keep the budget together. Those at the powers in `zeros` have to stay 0.
pub data Start { constants: List<Number>, zeros: List<Size> }

pub spec fn Start.suits(self, band: Band) -> Bool {
  band.is_table(@constants) and number.are_zero_at(@constants, @zeros)
}

// Any one spelling with fewer digits would break the budget.
pub spec fn is_trimmed(kept: [Number], band: Band, alternatives: [List<Number>]) -> Bool {
  band.is_table(kept)
    and alternatives.size == kept.size
    and every power, spellings in alternatives {
      every each in spellings {
        if each.digits() < kept[power].digits() { not band.holds(kept.with_item_at(power, each)) }
      }
    }
}

// Lists the spellings that the search may use. The start's own come last.
pub fn Start.spellings(self, alternatives: [List<Number>]) -> List<List<Number>> {
  claim result.size == alternatives.size and every power, spellings in result {
    (every each in spellings {
      identical(each, @constants[power])
        or (not @zeros.has(power) and is_among(each, alternatives[power]))
    }) and (@zeros.has(power) or every each in alternatives[power] { is_among(each, spellings) })
  }

  List.filled_by(alternatives.size, power => {
    if @zeros.has(power) {
      [@constants[power]]
    } else {
      ending_with(alternatives[power], @constants[power])
    }
  })
}

spec fn is_among(spelling: Number, spellings: [Number]) -> Bool {
  any each in spellings { identical(each, spelling) }
}

// Sorting moves `last` to the end, and leaves the rest in order.
fn ending_with(take spellings: List<Number>, last: Number) -> List<Number> {
  claim every each in result { identical(each, last) or is_among(each, old spellings) }
  claim every each in old spellings { is_among(each, result) }

  if not spellings.any(each => each.text == last.text) { spellings.push(last) }
  spellings.sorted_by(each => each.text == last.text)
}

// The search never adds to its start's digits, so the answer has no more than any hand table.
pub fn table_from(judge: Judge, alternatives: [List<Number>], start: Start) -> List<Number> {
  proved require judge.band.may_offer(alternatives) and start.suits(judge.band)
  claim is_trimmed(result, judge.band, alternatives) and number.are_zero_at(result, start.zeros)
  claim if judge.band.arithmetic is :exact { judge.band.holds(result) }

  kept = search_from(judge, alternatives, start)
  constants = hand.find(judge, start.zeros, kept) else return kept
  search_from(judge, alternatives, Start { ..start, constants })
}

fn search_from(judge: Judge, alternatives: [List<Number>], start: Start) -> List<Number> {
  proved require judge.band.may_offer(alternatives) and start.suits(judge.band)
  claim is_trimmed(result, judge.band, alternatives) and number.are_zero_at(result, start.zeros)
  claim if judge.band.arithmetic is :exact { judge.band.holds(result) }

  spellings = start.spellings(alternatives)
  var probes = first_probes(judge.band.counts)
  if judge.survey is some(floats) {
    return moves.propose_in_floats(judge.band, floats, spellings, probes)
  }

  loop {
    invariant every count in probes { judge.band.counts.first <= count <= judge.band.counts.last }

    kept = moves.propose(judge.band, spellings, probes)
    breach = judge.breach(kept) else return kept

    // No later proposal can break the budget at this count, so the loop ends.
    if probes.has(breach) { panic("the search broke the budget at a probe") }
    probes.push(breach)
  }
}

// The ends come first, since that's where most spellings that are too short show it.
pub fn first_probes(counts: Counts) -> List<Int> {
  claim every count in result { counts.first <= count <= counts.last }

  width = i128(counts.last) - counts.first
  var probes: List<Int> = [counts.last]
  for span in 0..probe_spans {
    probes.push_unique(Int(counts.first + width * span / probe_spans))
  }

  probes
}
