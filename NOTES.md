# Notes

## Open questions about the spec
None.

## Rules that must always hold
Comments in src/ cite these by number. README.md says what noise and hand tables are, and gives the
rules for names.

1. With all the printed constants keyed in together, on an instrument of the kind that I named,
   every reading in my range is finite, and within my budget of the given curve.
2. Each error that's printed really is the worst, and falls at the raw count that's printed. The
   table's own error counts what setting noise to 0 costs.
3. A constant matters, however tiny it is, if its own term is above my budget at either end of my
   range. It then never gets a spelling that the instrument stores as 0, even if rounding another
   constant would make up for it.
4. A constant with a stray character, or with no finite value, is refused by name, and I get no
   table. It's never read as some other number.
5. No one constant could be rounded any shorter without breaking rule 1 or 3, and none is longer to
   key in than the one I had. So 99 never becomes 100, though that has fewer digits.
6. My table never has more digits than a hand table that keeps rules 1 and 3.
7. A file never gives a table if a name begins or ends wrongly, or is out of step. The message has
   that name and its own line. No name that begins and ends well is refused for how it's spelled.
8. When I'm told what budget is needed, the same run with that budget gives me a table.
9. If the run without `--zero-below` prints `0` for all the noise that doesn't matter, so does the
   run with it. If there's no noise at all, the two answers are the same.

## Other rules

### Numbers
- The budget and SIZE mean the double that strtod makes of the text, as a constant does. So
  10000000.00000000093 becomes 1e7 with a worst error of 0, and 1.1 isn't cut to 1 at a budget of
  0.1, since its double is a hair above 1.1.
- Hexadecimal is refused, though strtod reads it, since "0x12" is more likely a slip for "0.12".
- Raw counts are whole numbers, which may be negative, and the range includes both ends.
- The budget is an absolute error, and may be 0. An error that equals it is allowed.
- SIZE is read as the budget is, just after it and before the file.

### The file
- A file is read as UTF-8, and any other byte becomes U+FFFD. Names that differ only in such bytes
  count as the same name.
- A line ends with LF or CR LF. Any other line break in the middle of a line is refused, since it
  could hide a constant, even inside a name. Those are a lone CR, VT, FF, U+0085, U+2028 and U+2029.
- Characters that can't be seen, such as a no-break space or a byte-order mark, don't stop a line
  from being blank or a comment. They're what Unicode calls white space or ignorable, so a control
  character such as NUL can be seen, and a name with one at its edge is refused.
- A `#` after a value is a stray character, and doesn't start a comment.
- A name with nothing that can be seen is refused as a missing name is.
- A name's number may have any length, and its leading zeros don't count, so `c01` can't follow
  `c1`. The rest of the two names is compared exactly, with its case and any unseen characters.
- A name that's given twice is refused, and so is a file with no constants.
- Only the first fault in a file is reported, and a name that's out of step only if there's no
  other. A line with a bad name is refused for that, even if it has a bad value or a hidden line
  break too. If the name begins wrongly, the message says that only `#` starts a comment.

### Trimming
- Digits are significant digits. 0 has none, 1200 and 0.0012 have two, and 1.200 has four.
- A constant that loses only trailing zeros keeps the rest of the very digits that were given.
- A constant is printed with an exponent only where that's shorter.
- A hand table rounds the digits that were written, and not those of the double. Noise that can't be
  0 is rounded in it like any other constant.
- If the noise can't all be 0, its terms are ranked by their size at the count that's furthest from
  0. A tie goes to the lower power.

### Errors
- An error is printed with no sign. It's rounded to six digits, or more if that would put it above
  the budget.
- The budget that's needed is judged by its double. So an untrimmed error of just the double of 0.1
  needs 0.1, and not 0.100001.
- Where no budget of six digits would do, the message says
  `needs a budget above 1.79769e308 at raw count N`, with exit code 4.
