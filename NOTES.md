# Notes

## Open questions about the spec
None.

## Rules that must always hold
1. With all the printed constants keyed in together, no reading anywhere in my range moves by more
   than my budget.
2. The worst error that's printed really is the worst, and it falls at the raw count that's printed.
3. A tiny coefficient that matters at either end of my range is never trimmed away.
4. A constant with a stray character, or with no finite value, is refused by name, and I get no
   table. It's never read as some other number.
5. No one constant could be rounded any shorter without breaking rule 1 or 3, and none is longer to
   key in than the one I had.
6. A file in which any name begins or ends against the rule for names (README.md) never gives a
   table, and no name that keeps the rule is refused for how it's spelled.
7. When a name is refused, the line and the name in the message are its own.
8. With all the printed constants keyed into an instrument of the kind that I named, every reading
   in my range is finite, and within my budget of the given curve.
9. Both errors that are printed really are the worst, and fall at the counts that are printed.
10. When I'm told what budget is needed, the same run with that budget gives me a table.
11. When no constant is below the SIZE of `--zero-below`, the answer is just what I get without it.
12. The worst error that's printed counts what setting noise to 0 costs.
13. A file whose numbered names are out of step (README.md) never gives a table.
14. My table never has more digits than a hand table (README.md) that keeps the budget and every
    term that matters.
15. If the run without `--zero-below` prints `0` for all the noise whose own term is within the
    budget, so does the run with it.

## Other rules
- A constant, and the budget, mean the double that strtod makes of the text. So 10000000.00000000093
  becomes 1e7 with a worst error of 0, and 1.1 isn't cut to 1 at a budget of 0.1, since its double
  is a hair above 1.1.
- The error at a count is the exact distance between the instrument's reading from the printed
  constants and the exact reading from the given ones. A reading that isn't finite breaks any
  budget.
- "As few digits as it can" means that no one constant could be shorter (rule 5), and no hand
  table is (rule 14). It isn't a promise of the fewest possible.
- A hand table rounds the digits that were written, and not those of the double. Noise that can't be
  0 is rounded in it like any other constant.
- "At every raw count" is about the answer, which is just what a visit to each count would give. It
  doesn't call for those visits.
- A coefficient matters (rule 3) when its own term is above the budget at either end of the range.
  It may then be shortened, but never to a spelling that the instrument stores as 0, even if
  rounding another constant would make up for it.
- Digits are significant digits. 0 has none, 1200 and 0.0012 have two, and 1.200 has four.
- A rounding that would take more keys isn't used, even if it has fewer digits, so 99 never becomes
  100.
- A constant that loses no digit, or only trailing zeros, keeps the very digits that were given. It
  may still lose needless keys, as `e-04` becomes `e-4`.
- A constant is printed with an exponent only where that's shorter.
- Hexadecimal is refused, though strtod reads it, since "0x12" is more likely a slip for "0.12".
- A constant that isn't 0, but is so small that strtod reads it as 0, is refused.
- A `#` after a value is a stray character, and doesn't start a comment.
- Characters that can't be seen, such as a no-break space or a byte-order mark, don't stop a line
  from being blank or a comment. They're what Unicode calls white space or ignorable, so a control
  character such as NUL can be seen, and a name with one at its edge is refused.
- A line ends with LF or CR LF. Any other line break in the middle of a line is refused, since it
  could hide a constant, even inside a name. Those are a lone CR, VT, FF, U+0085, U+2028 and U+2029.
- A name with nothing that can be seen is refused as a missing name is.
- A line with a bad name is refused for that, even if it has a bad value or a hidden line break
  too. If the name begins wrongly, the message says that only `#` starts a comment.
- A name that's given twice is refused, and so is a file with no constants. Only the first fault in
  a file is reported, and a name that's out of step only if there's no other. That still comes
  before a constant that a float can't store.
- A name's number may have any length, and its leading zeros don't count, so `c01` can't follow
  `c1`. The rest of the two names is compared exactly, with its case and any unseen characters.
- A file is read as UTF-8, and any other byte becomes U+FFFD. Names that differ only in such bytes
  count as the same name.
- Raw counts are whole numbers, which may be negative, and the range includes both ends.
- The budget is an absolute error, and may be 0. An error that equals it is allowed.
- The worst error has no sign. It's rounded to six digits, or more if that would put it above the
  budget. So is the untrimmed error, and for both a tie goes to the lowest count.
- The budget that's needed is the least number of at most six digits whose double isn't below the
  untrimmed error. So an error of just the double of 0.1 needs 0.1, and not 0.100001.
- Where no budget of six digits would do, the message says
  `needs a budget above 1.79769e308 at raw count N`, with exit code 4.
- A constant is noise if its double, without its sign, is below SIZE's. Noise is printed as `0`,
  unless that would break rule 1, 3 or 8. Then it's trimmed like any other constant, with no message
  or refusal. Other constants are rounded to make up for the zeros, if that's what it takes. The
  search for such roundings has fixed limits (README.md), so it may keep noise that some table could
  do without.
- If the noise can't all be 0, it's tried from the smallest term to the largest, at the count that's
  furthest from 0. A tie goes to the lower power.
- SIZE is read as the budget is, just after it and before the file. A good SIZE never changes
  whether a run is refused, or how, and never changes the untrimmed error.
