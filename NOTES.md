# Notes

## Open questions about the spec
- **Is a constant its decimal text, or the double that strtod makes of it?** The spec has every
  spelling read through strtod, so here it's the double, and so is the budget. Digits that a double
  can't hold, past about the 16th, are dropped at no cost. So 10000000.00000000093 becomes 1e7 at a
  budget of 1e-10, with a worst error of 0. And 1.1 isn't cut to 1 at a budget of 0.1, since its
  double is a hair above 1.1.
- **Does the instrument's own rounding count against the budget?** The spec doesn't say how the
  instrument computes, so it doesn't. The two curves are compared in exact arithmetic. An instrument
  that works in 32-bit floats needs a margin of its own.
- **Does "as few digits as it can" mean the fewest possible?** The spec leaves the order of trimming
  to the builder, so it's taken to mean that the search goes on until it can drop no more. A larger
  budget can therefore, now and then, keep a digit or two more than a smaller one.
- **Must each raw count be visited in turn?** The spec compares the curves "at every raw count".
  That's taken to be about the answer, which is just what a visit to each would give. Visiting them
  all takes minutes for a 32-bit converter.
- **When does a tiny coefficient "matter"?** Here, when its own term is larger than the budget at
  either end of the range. It may then be shortened, but never to 0, even if rounding another
  constant would make up for it.
- **Should a name be limited to certain characters?** The spec doesn't say, so a name is whatever
  comes before the `=`. Only `#` starts a comment, so `// serial = 4417` is a constant, and moves
  the later ones up a power. `gain -= 2` is +2, under the name `gain -`. The table shows such a
  name, but there's no warning.

## Rules that must always hold
1. With all the printed constants keyed in together, no reading anywhere in my range moves by more
   than my budget.
2. The worst error that's printed really is the worst, and it falls at the raw count that's printed.
3. A tiny coefficient that matters at either end of my range is never trimmed away.
4. A constant with a stray character, or with no finite value, is refused by name, and I get no
   table. It's never read as some other number.
5. No one constant could be rounded any shorter without breaking rule 1 or 3, and none is longer to
   key in than the one I had.

## Other rules
- Digits are significant digits. 0 has none, 1200 and 0.0012 have two, and 1.200 has four.
- A rounding that would take more keys isn't used, even if it has fewer digits, so 99 never becomes
  100.
- A constant is printed with an exponent only where that's shorter.
- Hexadecimal is refused, though strtod reads it, since "0x12" is more likely a slip for "0.12".
- A constant that isn't 0, but is so small that strtod reads it as 0, is refused.
- A `#` after a value is a stray character, and doesn't start a comment.
- Characters that can't be seen, such as a no-break space or a byte-order mark, don't stop a line
  from being blank or a comment.
- A line ends with LF or CR LF. Any other line break in the middle of a line is refused, since it
  could hide a constant. Those are a lone CR, VT, FF, U+0085, U+2028 and U+2029.
- A name that's given twice is refused, and so is a file with no constants. Only the first fault in
  a file is reported.
- A file is read as UTF-8, and any other byte becomes U+FFFD. Names that differ only in such bytes
  count as the same name.
- Raw counts are whole numbers, which may be negative, and the range includes both ends.
- The budget is an absolute error, and may be 0. An error that equals it is allowed.
- The worst error has no sign. It's rounded to six digits, or more if that would put it above the
  budget.
