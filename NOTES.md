# Notes

## Rules that must always hold
1. A scheme is listed as matching a machine just when it was tried and gives every bit of each of that
   machine's results, which number at least one and include no NaN. Neither the runs' order nor the
   other machine's results change that list.
2. Barring overflow, a replay's result plus its recorded rounding errors equals the exact total. A
   replay is said to have overflowed just when its result is an infinity or a NaN.
3. However many schemes match, and however many runs agree, none is presented as the certain cause.
4. Each replayed operation gives the bits that an IEEE 754 machine gives.
5. Every scheme adds each term exactly once.
6. No addition that's left out of the table lost more than one that's in it, and each loss in
   the table is the one that went into the total.
7. The report says that no fixed order explains two runs only when they really have the same inputs and
   different results. One float, correctly rounded to different lengths and not padded with zeros, is
   never called two results.
8. Each replay that `--explain` adds, and no other, has exactly one of the four "It matches" lines, directly
   under its heading. It names a machine just when the scheme is in that machine's list, by rule 1.
9. Only an argument in a FILE's place is ever opened, and never a result or an option's value.
10. No word of the input is ever read as just its first part.

## Other rules

### Reading numbers
- A decimal becomes the nearest float, and the exact total is that of the inputs' floats. A hex float that
  the type can't hold exactly is refused, and so is a decimal result whose digits aren't the nearest
  float's, rounded up or down.
- A file needs at least one number, every number must be finite, and every line has as many as the first.
  A comma isn't a separator, so that a decimal comma can't turn a sum into a dot product.
- A result may be `inf` or `nan`, and an infinity can match. 0 and -0 are different results.
- An input's digits are counted without its exponent, and both factors count. A decimal zero has no digits,
  so as a result it always gets the warning. A run's warning about inputs comes before those about results.

### Refusals
- The first unknown option with two dashes is refused ahead of any other mistake, unless help was asked
  for. One in the place of an option's value, as in `--top --tpye`, is reported as a missing value.
- A FILE that starts with one dash needs `--` before it only in run 1, and not if it starts like a number.
- Of several runs, the first bad one is named, and an incomplete triple counts as bad. There's no cap on
  the number of runs.
- A word with a `#` inside it is refused as not a number, ahead of any other complaint about its line.

### Which schemes are tried
- Usual lane counts of at least twice the number of terms are skipped, as are usual thread counts above
  the number of terms. A count that was asked for is always tried, or else refused if it's above both
  1,024 and twice the number of terms. Folds that can't differ for a count are skipped, and so are the
  `floor` and `ceil` splits if it divides every run's number of terms.
- With several runs, the longest sets those bounds. Every run counts, even if only one machine has a
  result for it.
- Without `--threads`, a thread runs `sequential`, or under an even split `lanesN-halves-scalar` or
  `-narrow`, where the lanes fill 128, 256 or 512 bits or were given by `--lanes`. The threads'
  totals are then folded only serially or in pairs.
- A pairwise sum adds its runs of one or two terms sequentially, and those are the only products that it
  can fuse.

### The report
- Errors are shown for each machine's first match. If a single run's result has none, they're shown for
  the nearest replay. For a finite result, that's the first finite one with the smallest difference, if
  there is one. A replay that overflowed shows where it first did, in place of its errors.
- What's "lost" is the exact answer minus the rounded one. Losses are ranked by their exact size, with
  the earlier first in a tie. The errors of unfused products are shown only as a total.
- Terms are numbered from 1, leaving out blank lines and comments. Counts have commas, but a term's or a
  run's number has none.
- With several runs, A and B always get separate verdicts. The five closest schemes have ties in the order
  they were tried, and leave out any that agree in no run.
- Two runs have the same inputs if those are the same floats, bit for bit and in order, so swapping a
  term's factors makes them different. The pair that's named is the earliest run that differs from an
  earlier one, and the first such one.
- Two runs' results differ if their bits do, unless both are NaNs or README.md's allowance for a short
  result applies. That gap is exact, so 0.6 and 0.7, whose floats are just under 0.1 apart, don't differ.
