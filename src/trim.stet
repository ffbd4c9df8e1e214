// Trims a curve's constants. The search proposes, and a comparison at every raw count decides.

import ./curve { Counts, Worst }
import ./exact
import ./number { Number }
import ./search
import ./spelling

// The search starts with probes at the ends of this many equal parts of the range. That affects how
// often it has to try again, and never whether the budget holds.
const probe_spans = 32

pub type Budget = Number where it.value >= 0.0

pub data Trimmed { constants: List<Number>, worst: Worst }

pub fn trim(given: [Number], counts: Counts, budget: Budget) -> Trimmed {
  claim result.constants.size == given.size
  claim curve.is_worst(result.worst, given, result.constants, counts)

  // With all the trimmed constants in use, no reading moves by more than the budget.
  claim every count in counts.first..=counts.last {
    curve.error_at(given, result.constants, count) <= exact.meaning(budget.value)
  }

  alternatives = given.map(constant => spelling.alternatives(constant))
  limit = exact.units(budget.value)
  var probes = first_probes(counts)
  loop {
    constants = search.propose(alternatives, probes, limit)
    worst = curve.compare(given, constants, counts)
    if worst.error.compare(limit) <= 0 { return Trimmed { constants, worst } }

    // No later proposal can break the budget at this count, so the loop ends.
    if probes.has(worst.count) { panic("the search broke the budget at a probe") }
    probes.push(worst.count)
  }
}

// The ends come first, since that's where most spellings that are too short show it.
fn first_probes(counts: Counts) -> List<Int> {
  width = i128(counts.last) - counts.first
  var probes: List<Int> = [counts.last]
  for span in 0..probe_spans {
    probes.push_unique(Int(counts.first + width * span / probe_spans))
  }

  probes
}
