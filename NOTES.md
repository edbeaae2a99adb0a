# Notes

## Open questions
- Should threads that add their totals in the order they finish be replayed? That's a common cause of
  run-to-run differences under OpenMP, but trying every arrival order would match almost any result.
  For now they aren't. The report says so only when nothing matches, which is rare: on a few hundred
  random terms, such a result matches some other scheme by luck. Should every report say so?
- Are x87 extended precision, flush-to-zero, other rounding modes or an f64 total of f32 terms wanted?
  The spec names none of them. Everything is replayed in one type, rounding to nearest with ties to even.
  Results from x87 or an f64 total also tend to match other schemes by luck.
- Should a total that starts at its first term, and not at +0, be replayed? If every term is -0, such a
  machine gets -0, which now matches nothing.

## Rules that must always hold
1. A scheme is listed as matching only when every bit agrees, and every scheme that was tried and
   agrees is listed, unless the result is a NaN.
2. Barring overflow, a replay's result plus its recorded rounding errors equals the exact total. A
   replay is said to have overflowed just when its result is an infinity or a NaN.
3. If several schemes match, none is presented as the certain cause.
4. Each replayed operation gives the bits that an IEEE 754 machine gives.
5. Every scheme adds each of my terms exactly once.
6. No addition that's left out of the table lost more than one that's in it, and each loss in
   the table is the one that went into the total.

## Other rules
- A decimal input becomes the nearest float, and the exact total is that of those floats.
- Inputs must be finite, there must be at least one, and every line has as many numbers as the first.
- A comma isn't a separator, so that a decimal comma can't turn a sum into a dot product.
- A hex float that the type can't hold exactly is refused. So is a decimal result whose digits aren't
  the nearest float's, rounded up or down.
- A decimal result with fewer than 17 significant digits (9 for f32) is read as the nearest float, with
  a warning. Zeros at its end count only if they're that float's own digits, and a decimal zero has none.
- A result may be `inf` or `nan`. An infinity can match. A NaN never does, since its bits depend on the
  processor. 0 and -0 are different results.
- Every running total starts at +0. A pairwise sum adds its runs of one or two terms sequentially, and
  those are the only products that it can fuse.
- Usual lane counts of at least twice the number of terms are skipped, as are usual thread counts above
  the number of terms. A count that was asked for is always tried, or else refused if it's above both
  1,024 and twice the number of terms. Splits and folds that can't differ for a count are skipped.
- Without `--threads`, a thread runs `sequential`, or under an even split `lanesN-halves-scalar` or
  `-narrow`, where the lanes fill 128, 256 or 512 bits or were given by `--lanes`. The threads'
  totals are then folded only serially or in pairs.
- Errors are shown for each result's first match, or else for the nearest replay, marked as no match.
  For a finite result, that's the first finite one with the smallest difference, if there is one.
  A replay that overflowed shows where it first did, in place of its errors.
- What's "lost" is the exact answer minus the rounded one. Losses are ranked by their exact size, with
  the earlier first in a tie. The errors of unfused products are shown only as a total.
- Terms are numbered from 1, leaving out blank lines and comments.
