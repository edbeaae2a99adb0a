# Notes

## Open questions
- Should zeros at a result's end never count when two runs are compared? Digits are counted as the warning
  does, so zeros that are a float's own are believed. A printer that rounds 1234567890123456 to 15 digits and
  fills up with a zero gives 1234567890123460, which is also another float under `%.17g`, and so the two
  are called different. `%e`, `%f` and `%g` never pad like that. Not counting such zeros would hide a real
  difference, as between 500 and 501, so for now they count.

## Rules that must always hold
1. A scheme is listed as matching a machine just when it was tried and gives every bit of each of that
   machine's results, which number at least one and include no NaN. Neither the runs' order nor the
   other machine's results change that list.
2. Barring overflow, a replay's result plus its recorded rounding errors equals the exact total. A
   replay is said to have overflowed just when its result is an infinity or a NaN.
3. However many schemes match, and however many runs agree, none is presented as the certain cause.
4. Each replayed operation gives the bits that an IEEE 754 machine gives.
5. Every scheme adds each of my terms exactly once.
6. No addition that's left out of the table lost more than one that's in it, and each loss in
   the table is the one that went into the total.
7. I'm told that no fixed order explains two runs only when they really have the same inputs and
   different results. One float, correctly rounded to different lengths, is never called two results.
   For one that's then padded with zeros, see the open question.
8. Each replay that `--explain` adds, and no other, has exactly one of the four "It matches" lines, directly
   under its heading. It names a machine just when the scheme is in that machine's list, by rule 1.
9. Only an argument in a FILE's place is ever opened, and never a result or an option's value.
10. No word of the input is ever read as just its first part.

## Other rules
- A decimal input becomes the nearest float, and the exact total is that of those floats.
- Inputs must be finite, there must be at least one, and every line has as many numbers as the first.
- A comma isn't a separator, so that a decimal comma can't turn a sum into a dot product.
- A word with a `#` inside it is refused as not a number, ahead of any other complaint about its line.
- A hex float that the type can't hold exactly is refused. So is a decimal result whose digits aren't
  the nearest float's, rounded up or down.
- A decimal result with fewer than 17 significant digits (9 for f32) is read as the nearest float, with
  a warning. Zeros at its end count only if they're that float's own digits, and a decimal zero has none.
- A decimal input's digits are counted as written, from its first nonzero one to its last, without the
  exponent. A run gets a warning if its largest count, over both factors, is 6 to 16 (6 to 8 for f32). Hex
  floats and bits aren't counted. The warning comes ahead of those about that run's results.
- A result may be `inf` or `nan`. An infinity can match. A NaN never does, since its bits depend on the
  processor. 0 and -0 are different results.
- Every running total starts at +0. A pairwise sum adds its runs of one or two terms sequentially, and
  those are the only products that it can fuse.
- Usual lane counts of at least twice the number of terms are skipped, as are usual thread counts above
  the number of terms. A count that was asked for is always tried, or else refused if it's above both
  1,024 and twice the number of terms. With several runs, that number is the longest run's. Folds that
  can't differ for a count are skipped, and so are splits if it divides every run's number of terms.
- Without `--threads`, a thread runs `sequential`, or under an even split `lanesN-halves-scalar` or
  `-narrow`, where the lanes fill 128, 256 or 512 bits or were given by `--lanes`. The threads'
  totals are then folded only serially or in pairs.
- For a single run, errors are shown for each result's first match, or else for the nearest replay,
  marked as no match. For a finite result, that's the first finite one with the smallest difference, if
  there is one.
- A single run's report ends with the caveat about luck just when a scheme matches A or B. It comes after
  the replays that `--explain` adds.
- A replay that overflowed shows where it first did, in place of its errors.
- What's "lost" is the exact answer minus the rounded one. Losses are ranked by their exact size, with
  the earlier first in a tie. The errors of unfused products are shown only as a total.
- Terms are numbered from 1, leaving out blank lines and comments.
- With several runs, a result may be `none`, but not both of a run's. Every run is a sum, or every run a
  dot product. `-` may be named once, and any other file is read each time that it's named. The first
  bad run is named, and an incomplete triple counts as one. There's no cap on the number of runs.
- A run that only one machine has a result for still helps to choose the schemes for both.
- With several runs, A and B always get separate verdicts, each over the runs that it has results for.
  Errors are shown for the first match, on that machine's first run, and `--explain` replays run 1.
- If no scheme matches all of a machine's runs, no errors are shown. The five schemes that agree in the
  most runs are named, with ties in the order they were tried, and without any that agree in none.
- Two runs have the same inputs if those are the same floats, bit for bit and in order, so swapping a
  term's factors makes them different. Results differ if their bits do, but two NaNs never differ. The
  pair that's named is the earliest run that differs from an earlier one, and the first such one.
- For that pair alone, a result with the warning about digits differs from another finite one only if their
  floats are at least one unit of its last counted digit apart, or the larger unit if both have the warning.
  The gap is exact, so 0.6 and 0.7, whose floats are just under 0.1 apart, don't differ. A decimal zero
  differs from no finite result.
- Counts have commas, but a run's number has none, like a term's.
- A FILE that starts with one dash needs `--` before it only in run 1, and not if it starts like a number.
  One that starts with two always does.
- The first unknown option with two dashes is refused ahead of any other mistake, but `--help` still gives
  the help. One in the place of an option's value, as in `--top --tpye`, is reported as a missing value.
