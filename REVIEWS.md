# Reviews

## 2027-01-08, at b843b9f

One small bug, in reading inputs. No wrong match, wrong loss or panic turned up on well-formed input.

### Tried
- 600 random inputs in f32 and f64, with subnormals, overflow and every spelling of a number, against
  exact fractions. The results, totals and loss tables of 4,785 replays all agreed.
- Twelve real GCC builds of a dot product (plain, FMA, vectorized and OpenMP, in both types), on four
  lengths each. Each was narrowed to one or two schemes.
- Odd results and options, a BOM, CR and CRLF, links, pipes, a file cut short, file names that aren't
  UTF-8 or that look like options or results, a full disk, and a report piped back in.
- A million terms: 1.5 s, or 3 s if sparse, 5 s over 200 orders of magnitude, and 24 s with a million
  threads. `--top 100000` took 4 s. An endless line (`/dev/zero`) is read until the process is killed.

### Bug
1. **An infinity or a NaN in Microsoft's older spelling is read as 1 or -1, with no warning.** Its C
   runtime before 2015 prints them as `1.#INF`, `-1.#IND` and `1.#QNAN` under `%.17g`, which is the
   format that README.md recommends.
   - Input: `printf '0.5\n1.#INF\n2\n' | whysum - inf inf`
   - Right answer: exit 2, naming line 2, as it does for `inf` there and for `1.#INF` as a result.
     NOTES.md says that inputs must be finite. README.md does say that `#` starts a comment, but nobody
     meant this line as the number 1.
   - What it did: exit 0, with `exact total  3.5`, "no scheme matches" and "It lost 0 against the exact
     total". The infinity that explains both results is never mentioned. Likewise, `0.5 2` and
     `3 1.#QNAN` make a dot product whose exact total is 4.

### For the owner to decide
Each of these follows README.md or NOTES.md, and could still mislead. `in` has 0.1, 0.2 and 0.3.
1. **`--explain` doesn't do what the ticket says for several runs** (the open question in NOTES.md).
   `whysum in 0.60000000000000009 none in 5 none --explain sequential` has "gives 0.60000000000000009"
   in its heading, which is A's result in that run, and then "It matches neither A nor B." The ticket
   asks for "It matches A." Nothing beside the line says that it covers every run.
2. **One result, printed two ways, is blamed on threads.** `whysum in 0.60000000000000009 none in 0.6 none`
   is the same float under `%.17g` and `%.15g`. The report warns about run 2's digits, but then says
   flatly that the runs have "different results, so no fixed order explains them". Rule 7 allows that
   only when they really differ. Should it be held back when a short result could be the other one?
3. **A single run has no warning about luck.** README.md's `n1000` by itself lists 52 schemes for the
   x87 machine, and says "Any of them could have given it". The true calculation isn't among them.
4. **A padded result can escape the warning about digits.** 7.1688879379971544, cut to 15 digits and
   padded to `7.1688879379971500`, is taken for another float with no warning, since those zeros happen
   to be that float's own digits.
5. **A mistyped option after the results is taken for another run.** `whysum in 1 2 --tpye f32` says
   "run 2: needs all of FILE A B", and doesn't name the option.
