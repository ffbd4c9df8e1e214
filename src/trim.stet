// Trims a curve's constants. The search proposes, and a comparison at every raw count decides.

import big { Integer }
import ./curve { Counts, Worst }
import ./exact
import ./number { Number }
import ./search
import ./spelling

// The search starts with probes at the ends of this many equal parts of the range. That affects how
// often it has to try again, and never whether the budget holds.
const probe_spans = 32

pub type Budget = Number where it.value >= 0.0

pub data Trimmed { constants: List<Number>, worst: Worst }

// Rules 1 to 3 of NOTES.md.
pub spec fn keeps_rules(trimmed: Trimmed, given: [Number], counts: Counts, budget: Number) -> Bool {
  limit = exact.meaning(budget.value)
  trimmed.constants.size == given.size
    and is_within_budget(given, trimmed.constants, counts, limit)
    and curve.is_worst(trimmed.worst, given, trimmed.constants, counts, :exact)
    and keeps_terms(given, trimmed.constants, counts, limit)
}

// With all the trimmed constants in use, no reading moves by more than the budget.
spec fn is_within_budget(given: [Number], kept: [Number], counts: Counts, budget: Int) -> Bool {
  every count in counts.first..=counts.last { curve.error_at(given, kept, count, :exact) <= budget }
}

// A constant whose own term is above the budget at either end of the range never becomes 0.
spec fn keeps_terms(given: [Number], kept: [Number], counts: Counts, budget: Int) -> Bool {
  kept.size == given.size and every power, constant in given {
    if matters(constant, power, counts, budget) { kept[power].value != 0.0 }
  }
}

pub fn trim(given: [Number], counts: Counts, budget: Budget) -> Trimmed {
  claim keeps_rules(result, given, counts, budget)

  // No constant gets longer to key in.
  claim every power, constant in given { result.constants[power].text.size <= constant.text.size }

  // Of each constant's spellings, any that has fewer digits would break rule 1 or 3.
  claim every power, constant in given {
    any spelling.alternatives(asked) returned spellings {
      identical(asked, constant) and every each in spellings {
        if each.digits() < result.constants[power].digits() {
          shorter = result.constants.with_item_at(power, each)
          not is_within_budget(given, shorter, counts, exact.meaning(budget.value))
            or not keeps_terms(given, shorter, counts, exact.meaning(budget.value))
        }
      }
    }
  }

  limit = exact.units(budget.value)
  alternatives = allowed_spellings(given, counts, limit)
  var probes = first_probes(counts)
  loop {
    invariant every count in probes { counts.first <= count <= counts.last }

    constants = search.propose(given, alternatives, probes, limit)
    worst = curve.compare(given, constants, counts)
    if worst.error.compare(limit) <= 0 { return Trimmed { constants, worst } }

    // No later proposal can break the budget at this count, so the loop ends.
    if probes.has(worst.count) { panic("the search broke the budget at a probe") }
    probes.push(worst.count)
  }
}

spec fn matters(constant: Number, power: Int, counts: Counts, budget: Int) -> Bool {
  term_size(constant, power, counts.first) > budget
    or term_size(constant, power, counts.last) > budget
}

spec fn term_size(constant: Number, power: Int, count: Int) -> Int {
  (exact.meaning(constant.value) * big.power(count, power)).abs()
}

// Lists each constant's spellings. A term that matters is kept, even where another constant's
// rounding could hide its loss.
fn allowed_spellings(given: [Number], counts: Counts, limit: Integer) -> List<List<Number>> {
  claim result.size == given.size
  claim every power, constant in given {
    every each in result[power] { each.text.size <= constant.text.size }
  }

  claim every power, constant in given {
    if matters(constant, power, counts, limit.value()) {
      every each in result[power] { each.value != 0.0 }
    }
  }

  // Nothing else is left out.
  claim every power, constant in given {
    any spelling.alternatives(asked) returned spellings {
      identical(asked, constant) and every each in spellings {
        (each.value == 0.0 and matters(constant, power, counts, limit.value()))
          or any allowed in result[power] { identical(allowed, each) }
      }
    }
  }

  List.filled_by(given.size, power => {
    constant = given[power]
    may_drop = is_within(constant, power, counts.first, limit)
      and is_within(constant, power, counts.last, limit)
    spelling.alternatives(constant).filter(each => may_drop or each.value != 0.0)
  })
}

fn is_within(constant: Number, power: Size, count: Int, limit: Integer) -> Bool {
  claim result == (term_size(constant, power, count) <= limit.value())

  exact.units(constant.value).mul(Integer.from_int(count).pow(power)).abs().compare(limit) <= 0
}

// The ends come first, since that's where most spellings that are too short show it.
fn first_probes(counts: Counts) -> List<Int> {
  claim every count in result { counts.first <= count <= counts.last }

  width = i128(counts.last) - counts.first
  var probes: List<Int> = [counts.last]
  for span in 0..probe_spans {
    probes.push_unique(Int(counts.first + width * span / probe_spans))
  }

  probes
}
