// Names such as c0, c1 and c2, whose numbers show when a power was skipped.

import ./decimal

// Names that differ only in their numbers have to count up by one.
pub fn may_follow(previous: Str, name: Str) -> Bool {
  first = NumberedName.of(previous) else return true
  second = NumberedName.of(name) else return true
  first.before != second.before
    or first.after != second.after
    or second.figures == decimal.plus_one(first.figures)
}

// A name, cut at its last run of the digits 0 to 9. The figures have no leading zeros.
data NumberedName { before: Str, figures: Str, after: Str }

fn NumberedName.of(name: Str) -> NumberedName? {
  end = (try name.bytes.find_last_where(byte => byte.is_digit())) + 1
  before = name[..end].trim_end_chars(decimal.digits)
  NumberedName { before, figures: name[before.size..end].trim_start_chars("0"), after: name[end..] }
}
