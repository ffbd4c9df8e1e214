# Reviews

## 2027-01-06, at bd9cea5

**No bug was found.**

### What was tried
- The 15 examples and the ticket's 7 cases, on the built program.
- 6,000 drawn curves of up to five constants, against a new model in exact fractions that visits
  every count. They had every arithmetic, ranges at both ends of 64 bits, subnormal and huge
  constants, budgets of 0, and a SIZE that equals a constant. The budget, both errors and their
  counts, the digits, the needed budget and rules 3, 5 and 11 of NOTES.md all held.
- Two of those kept noise that the model could make 0, but only by rounding digits that the double
  doesn't need, as -0.010001 for `-1.0000000000000000208E-02`. NOTES.md says that a constant means
  its double, so that isn't counted as a bug.
- About 27,000 curves of 6 to 40 constants with `--zero-below`, compared with the run without it
  wherever noise was kept. Over 150 timed curves in floats, of 16777216 counts each.
- Odd options and values. Control characters, byte-order marks and lone carriage returns in a file.
  A file that's doubled, cut short, or reached through a link or a pipe. The program piped into
  itself, a closed input, and a full or closed output.

### For the owner to decide
The budget held in all of these, for the curve that was read. The examples use:

    curve() { for v; do echo "c$((i += 1)) = $v"; done; }

1. **Should a run say when it keeps noise?** This is the open question in NOTES.md. The ticket's own
   curve, at a budget of 0.03, gets the very -5e-13 that the ticket wants rid of. That term is worth
   0.032, so rule 3 keeps it, but the exit code is 0 and there's no message.

       curve -32.7143 0.0645419 -1.552e-6 -4.70e-13 |
         tmp/main - --from 0 --to 4095 --budget 0.03 --zero-below 1e-12

2. **May `--zero-below` keep noise that's 0 without it?** README.md warns that its search can give
   up with 30 constants or more, but it happens with 24. Without the option, the last eight of these
   are all 0, and 33 digits are kept. With it, c18 is -2e-58, and 36 are kept. It wasn't seen with
   22 constants or fewer.

       curve -0.747425 0.0234297 -2.15516e-5 -1.12269e-9 5.13349e-14 1.42578e-16 -9.00735e-19 \
         -2.95308e-24 4.38670e-26 9.72199e-29 -5.33160e-32 -2.91471e-35 -1.31722e-40 7.25672e-43 \
         -3.68458e-45 5.71637e-51 3.47e-55 -2.40e-58 -8.19e-62 -1.97e-65 -7.98e-69 -8.48e-72 \
         3.98e-75 -2.64e-78 | tmp/main - --from -2048 --to 2047 --budget 0.05 --zero-below 7e-55

3. **Is half a minute all right for six constants?** README.md says that the search for noise takes
   seconds with 30 or more. In floats, with a budget close to the untrimmed error, it's slow with
   far fewer. This took 35 s on four cores (127 s of processor time), and 5 s without the option.
   Such curves had to be hunted for, and the slowest that was found took 39 s.

       curve -352.5680264890206 -3.290379674724149e-06 2.100787883705303e-19 \
         -1.552438117757829e-26 2.337894675103421e-33 4.145796502731664e-40 |
         tmp/main - --from -8388608 --to 8388607 --budget 2e-5 --arithmetic float32-fused \
           --zero-below 4e-19

4. **Should a last line with no line feed get a warning?** A file that's cut short inside its last
   number gives a table for the wrong curve, with exit code 0. `gain = 4.172e-04`, cut to
   `gain = 4.172e-0`, is printed as 4.172. The missing line feed is the only sign, and many good
   files lack one too.
