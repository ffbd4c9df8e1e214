# Reviews

## 2027-01-06, at bd9cea5

**No bug was found.**

### What was tried
- The 15 examples and the ticket's 7 cases, on the built program.
- 6,000 drawn curves of up to five constants, against a new model in exact fractions that visits
  every count. They had every arithmetic, ranges at both ends of 64 bits, subnormal and huge
  constants, budgets of 0, and a SIZE that equals a constant. The budget, both errors and their
  counts, the digits, the needed budget and rules 3, 5 and 11 of NOTES.md all held.
- Two of those kept noise that the model could make 0, but only by rounding digits that the double
  doesn't need, as -0.010001 for `-1.0000000000000000208E-02`. NOTES.md says that a constant means
  its double, so that isn't counted as a bug.
- About 27,000 curves of 6 to 40 constants with `--zero-below`, compared with the run without it
  wherever noise was kept. Over 150 timed curves in floats, of 16777216 counts each.
- Odd options and values. Control characters, byte-order marks and lone carriage returns in a file.
  A file that's doubled, cut short, or reached through a link or a pipe. The program piped into
  itself, a closed input, and a full or closed output.

### For the owner to decide
The budget held in all of these, for the curve that was read. The examples use:

    curve() { for v; do echo "c$((i += 1)) = $v"; done; }

1. **Should a run say when it keeps noise?** This is the open question in NOTES.md. The ticket's own
   curve, at a budget of 0.03, gets the very -5e-13 that the ticket wants rid of. That term is worth
   0.032, so rule 3 keeps it, but the exit code is 0 and there's no message.

       curve -32.7143 0.0645419 -1.552e-6 -4.70e-13 |
         tmp/main - --from 0 --to 4095 --budget 0.03 --zero-below 1e-12

2. **May `--zero-below` keep noise that's 0 without it?** README.md warns that its search can give
   up with 30 constants or more, but it happens with 24. Without the option, the last eight of these
   are all 0, and 33 digits are kept. With it, c18 is -2e-58, and 36 are kept. It wasn't seen with
   22 constants or fewer.

       curve -0.747425 0.0234297 -2.15516e-5 -1.12269e-9 5.13349e-14 1.42578e-16 -9.00735e-19 \
         -2.95308e-24 4.38670e-26 9.72199e-29 -5.33160e-32 -2.91471e-35 -1.31722e-40 7.25672e-43 \
         -3.68458e-45 5.71637e-51 3.47e-55 -2.40e-58 -8.19e-62 -1.97e-65 -7.98e-69 -8.48e-72 \
         3.98e-75 -2.64e-78 | tmp/main - --from -2048 --to 2047 --budget 0.05 --zero-below 7e-55

3. **Is half a minute all right for six constants?** README.md says that the search for noise takes
   seconds with 30 or more. In floats, with a budget close to the untrimmed error, it's slow with
   far fewer. This took 35 s on four cores (127 s of processor time), and 5 s without the option.
   Such curves had to be hunted for, and the slowest that was found took 39 s.

       curve -352.5680264890206 -3.290379674724149e-06 2.100787883705303e-19 \
         -1.552438117757829e-26 2.337894675103421e-33 4.145796502731664e-40 |
         tmp/main - --from -8388608 --to 8388607 --budget 2e-5 --arithmetic float32-fused \
           --zero-below 4e-19

4. **Should a last line with no line feed get a warning?** A file that's cut short inside its last
   number gives a table for the wrong curve, with exit code 0. `gain = 4.172e-04`, cut to
   `gain = 4.172e-0`, is printed as 4.172. The missing line feed is the only sign, and many good
   files lack one too.

## 2027-01-06, second review, at 46f85c3

**One bug was found: a run that takes minutes.** No table that was checked broke its budget. The
examples use `curve` from above.

### Bug: `--zero-below` takes minutes on six constants in floats
This is a straight line with four terms of noise, on a 24-bit converter. Its budget is 7% above the
untrimmed error, which is where a user ends up who follows `needs a budget of B`.

    curve 9.806634312661119 1.2260191809601298e-09 1.631716962638317e-20 \
      -8.241616538564973e-28 1.0536008800129825e-34 -3.2914744369861305e-41 |
      tmp/main - --from -8388608 --to 8388607 --budget 9e-7 --arithmetic float32 --zero-below 1e-12

- **The right answer** is a table in seconds. The same run without the option takes 5 s, and has the
  same one zero and the same 14 digits. README.md says that the search takes seconds even with 30
  constants, and that a slow curve in floats takes about ten seconds.
- **The program** printed nothing for 2 minutes on four cores (7 minutes of processor time).

This nearly flat curve was the slowest. It took 4 minutes (15 of processor time) to print the very
table that takes 3 s without the option:

    curve 1.0000106474708657 -4.540659612791099e-15 2.4340230641228288e-21 \
      4.599153447911681e-28 1.972344125753378e-35 5.840337005647688e-42 |
      tmp/main - --from -8388608 --to 8388607 --budget 1e-7 --arithmetic float32 --zero-below 1e-12

Question 3 above saw at most 39 s, on curves that had to be hunted for. They aren't rare once the
noise is about the size of the float's own rounding. Of 39 drawn lines with such noise, at budgets
of up to twice the untrimmed error, five took over 25 s and two of those over a minute.

### What was tried
- 2,000 fits of 6 to 20 constants to sensors' curves, whose terms nearly cancel, and 2,000 curves
  built from a known short answer. All were in exact arithmetic, on up to 1,024 counts, with ranges
  far from 0 too. A visit to every count found that rules 1, 2, 3 and 5 of NOTES.md held.
- 1,007 more curves with a known answer, at round budgets, and 67 curves at 45 budgets each, to
  compare the digits kept.
- Fits of up to 30 constants on up to 32 bits, which took under a second in exact arithmetic.
- About 370 timed runs in floats on 24 bits, many at the very budget that was said to be needed.
  Without `--zero-below`, the slowest took 17 s.
- A constant of 100 million digits, exponents past 64 bits, 10 million comments, 1,000 constants of
  0, and a table of 256 values given as a curve. The slowest took 12 s.
- UTF-16, Fortran's exponents, decimal commas, section headings, and escape codes inside a name.
- The program through a link on the PATH, with no environment, on one core, and 32 times at once.
  A locale with a decimal comma couldn't be tried, since none was installed.

### For the owner to decide
5. **May a table be much longer than plain rounding gives?** NOTES.md doesn't promise the fewest
   digits, but README.md's sample was only one or two over. Rounded by hand to three digits each,
   this curve is 25.2, 0.031, -4.06e-6 and -2.51e-10. That's 11 digits, with a worst error of
   3.3e-4. The program keeps 20, and has a larger error, 4.0e-4.

       curve 25.1985523 0.0310018018 -4.06059053e-06 -2.50938958e-10 |
         tmp/main - --from 819 --to 4095 --budget 0.001

   Of the 1,007 curves, each made to lie near constants of three digits, 53 were 3 to 9 digits over.
   One of the other 2,000, with a narrow range and a tight budget, was 39 over. NOTES.md's "a digit
   or two more" for a larger budget can also be three. This keeps 17 digits, and 14 at 0.15:

       curve 0 2.592800e-2 -7.602961e-7 4.637791e-11 -2.165394e-15 6.048144e-20 -7.293422e-25 |
         tmp/main - --from 0 --to 20872 --budget 0.3

6. **Should numbered names that skip a power get a warning?** README.md asks for a 0 at a missing
   power. If that's forgotten, `c3` below is taken as x^2 and printed as `0`, with exit code 0. As
   the cubic term that was meant, it's worth 32 at the top of the range. Only the table's "term"
   column shows the slip. A first line such as `serial = 48213` moves every power too.

       printf 'c0 = -12.503\nc1 = 0.0123456\nc3 = 4.7e-10\n' |
         tmp/main - --from 0 --to 4095 --budget 0.01
