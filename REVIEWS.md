# Reviews

## 2027-01-08, at b843b9f

One small bug, in reading inputs. No wrong match, wrong loss or panic turned up on well-formed input.

### Tried
- 600 random inputs in f32 and f64, with subnormals, overflow and every spelling of a number, against
  exact fractions. The results, totals and loss tables of 4,785 replays all agreed.
- Twelve real GCC builds of a dot product (plain, FMA, vectorized and OpenMP, in both types), on four
  lengths each. Each was narrowed to one or two schemes.
- Odd results and options, a BOM, CR and CRLF, links, pipes, a file cut short, file names that aren't
  UTF-8 or that look like options or results, a full disk, and a report piped back in.
- A million terms: 1.5 s, or 3 s if sparse, 5 s over 200 orders of magnitude, and 24 s with a million
  threads. `--top 100000` took 4 s. An endless line (`/dev/zero`) is read until the process is killed.

### Bug
1. **An infinity or a NaN in Microsoft's older spelling is read as 1 or -1, with no warning.** Its C
   runtime before 2015 prints them as `1.#INF`, `-1.#IND` and `1.#QNAN` under `%.17g`, which is the
   format that README.md recommends.
   - Input: `printf '0.5\n1.#INF\n2\n' | whysum - inf inf`
   - Right answer: exit 2, naming line 2, as it does for `inf` there and for `1.#INF` as a result.
     NOTES.md says that inputs must be finite. README.md does say that `#` starts a comment, but nobody
     meant this line as the number 1.
   - What it did: exit 0, with `exact total  3.5`, "no scheme matches" and "It lost 0 against the exact
     total". The infinity that explains both results is never mentioned. Likewise, `0.5 2` and
     `3 1.#QNAN` make a dot product whose exact total is 4.

### For the owner to decide
Each of these follows README.md or NOTES.md, and could still mislead. `in` has 0.1, 0.2 and 0.3.
1. **`--explain` doesn't do what the ticket says for several runs** (the open question in NOTES.md).
   `whysum in 0.60000000000000009 none in 5 none --explain sequential` has "gives 0.60000000000000009"
   in its heading, which is A's result in that run, and then "It matches neither A nor B." The ticket
   asks for "It matches A." Nothing beside the line says that it covers every run.
2. **One result, printed two ways, is blamed on threads.** `whysum in 0.60000000000000009 none in 0.6 none`
   is the same float under `%.17g` and `%.15g`. The report warns about run 2's digits, but then says
   flatly that the runs have "different results, so no fixed order explains them". Rule 7 allows that
   only when they really differ. Should it be held back when a short result could be the other one?
3. **A single run has no warning about luck.** README.md's `n1000` by itself lists 52 schemes for the
   x87 machine, and says "Any of them could have given it". The true calculation isn't among them.
4. **A padded result can escape the warning about digits.** 7.1688879379971544, cut to 15 digits and
   padded to `7.1688879379971500`, is taken for another float with no warning, since those zeros happen
   to be that float's own digits.
5. **A mistyped option after the results is taken for another run.** `whysum in 1 2 --tpye f32` says
   "run 2: needs all of FILE A B", and doesn't name the option.

## 2027-01-08, second review, at c61b69d

No new bug. The code hasn't changed, so the bug and the questions above still stand.

### Tried
- 300 random reports of two to five runs, against a model that was written for this review. Most had odd
  counts such as `--lanes 7` and `--threads 36`, with ties, underflow, overflow and `none` among them. The
  lists, the tables of runs and of closest schemes, the terms that each loss names, the order of equal
  losses and the place of the first overflow all agreed, over 1,778 replays.
- About 32,000 results as Java and Rust print them, with every normal power of two. Each got its own bits.
- Sixteen GCC 12 builds, each on every length from 1 to 130. Eight were narrowed to one scheme, and the
  other eight matched none (question 1).
- Control characters in file names, UTF-16, NULs, no-break spaces, a folder, a result of 100,000 digits,
  huge exponents, and options in odd forms and places. None caused a panic.
- A million terms that overflow, cancel or are zero: under 3 s, or 8 s if the products are subnormal.
  5,000 short runs: 0.6 s. 30 million terms: 39 s and 691 MB. One core gave the same report as four.

### For the owner to decide
SPEC.md, README.md and NOTES.md rule none of these out. The first three can point to the wrong cause.
1. **Some everyday GCC builds aren't replayed, and README.md's list of what isn't leaves them out.**
   `gcc -O3 -march=haswell` keeps `s += x[i] * y[i]` in order, but in f64 it fuses only the last product
   of an odd length, while a scheme's running total fuses all or none. That build gave this result:

       seq 61 | awk '{ print ($1 % 7 - 3) ".1", "0." $1 }' |
         whysum - -0.71599999999999897 -0.71599999999999897

   The report lists just `lanes8-halves-masked` and `threads3-even-serial/lanes8-halves-scalar+fma`,
   though the machine used one thread and one running total. Over all 130 lengths nothing matches, and
   the advice is to check the inputs and the counts. Nothing matches `-Ofast -march=znver2` either, nor
   `#pragma omp simd reduction` at `-O3 -march=haswell`, nor `std::transform_reduce` at `-O2`, in either
   type. Should they be replayed, or named in README.md?
2. **Inputs that printing cut short get no warning, though results do.** A plain loop gave this result:

       seq 3000 | awk '{ printf "%.15g\n", ($1 % 7 - 3) / $1 }' |
         whysum - -1.9453055854996397 -1.9453055854996397 --explain sequential

   Ten other schemes "match bit for bit", and `sequential` "matches neither A nor B". With `%.17g`, it
   matches. Of 200 random sums of 1,000 terms, only wrong schemes were listed for 80 under `%.15g`, and for
   97 under `%.16g`. The advice to check the inputs comes only when nothing matches.
3. **In f32, even `%.17g` can give an input that isn't the machine's.** A program that reads a double and
   stores it in a float rounds twice, and whysum rounds once. So `1.0000000596046448` is 1 there, and
   1.00000012 here. With factors that have 31 random bits, as from `rand()`, that ruled out the true scheme
   in 55 of 200 dot products of 1,000 terms, and 41 of those listed others. README.md doesn't say to print
   the inputs only after they've become floats.
4. **Forgetting `--type f32` gets the wrong advice.** An f32 result under `%.17g`, such as
   0.95896673202514648, is a valid f64 too. Nothing matches, and the report suggests the inputs, `--lanes`
   and `--threads`, but never `--type`.
5. **`--explain` refuses a machine's true scheme at some lengths.** `--threads 4 --explain
   threads4-floor-serial/sequential` works on 999 terms, but on 1,000 it exits with 2, as it "isn't one of
   the schemes that were tried". It was skipped for being the same as `even` there, which isn't said.
6. **Each repeat of a file is replayed afresh.** Fifty results for one file of a million terms, as when
   looking for a race between threads, take 81 s and 1.2 GB, where one takes 2 s.
7. **A bad word is quoted in full.** A million numbers in one comma-separated row are rightly refused, but
   with a message of 17 MB.
