// Writes what was found in two or more runs.
import ./explain { Explainer }
import ./scheme { Scheme }
import ./search { Trial }
import ./series { Run, Score, Series, Side }
import ./show
import ./verdict
import ./warnings
import ./which_run { WhichRun }

// `top` is how many additions to show for each replay. `asked_for` has the trials of run 1 that the
// user wants explained.
pub fn write(weighed: Series, top: Size, asked_for: [Trial]) -> Text {
  // Each machine gets its own section. Run 1 is the one that's replayed for --explain, but a scheme
  // has to match all of a machine's runs.
  spec found_a = weighed.matches(:a)
  spec found_b = weighed.matches(:b)
  spec first_run = Explainer(:one_of_several(0), weighed.runs[0].terms, top)
  claim result.bytes
    == introduction(weighed).bytes
      + section(weighed, :a, found_a, top).bytes
      + section(weighed, :b, found_b, top).bytes
      + first_run.all_asked_for(asked_for, found_a, found_b).bytes

  (matches_a, matches_b) = (weighed.matches(:a), weighed.matches(:b))
  explainer = Explainer(:one_of_several(0), weighed.runs[0].terms, top)
  introduction(weighed)
    + section(weighed, :a, matches_a, top)
    + section(weighed, :b, matches_b, top)
    + explainer.all_asked_for(asked_for, matches_a, matches_b)
}

fn introduction(weighed: Series) -> Text {
  terms = weighed.runs[0].terms
  var out = "{weighed.runs.size.with_commas()} runs of a {terms.kind()} in {terms.format.name}, "
  out.add("replayed under {weighed.tracks.size.with_commas()} schemes.\n\n")
  out + run_table(weighed) + digits_warnings(weighed.runs)
}

fn run_table(weighed: Series) -> Text {
  (scores_a, scores_b) = (weighed.scores(:a), weighed.scores(:b))
  var rows: List<List<Text>> = [["run", "terms", "match A", "left", "match B", "left", "file"]]
  for index, run in weighed.runs {
    (match_a, left_a) = counts(scores_a, index)
    (match_b, left_b) = counts(scores_b, index)
    terms = run.terms.count().with_commas()
    rows.push(["{index + 1}", terms, match_a, left_a, match_b, left_b, run.file])
  }

  show.indented_table(rows, [:right, :right, :right, :right, :right, :right])
}

// Returns how many schemes match one run, and how many match it and all those before it.
fn counts(scores: [Score], index: Int) -> (Text, Text) {
  if scores.all(score => score.outcomes[index] == :not_run) { return ("-", "-") }

  hits = scores.count(score => score.outcomes[index] == :hit)
  dropped = scores.count(score => score.first_miss is some(miss) and miss <= index)
  (hits.with_commas(), (scores.size - dropped).with_commas())
}

fn digits_warnings(runs: [Run]) -> Text {
  var out = ""
  for index, run in runs {
    out.add(warnings.write(:one_of_several(index), run.terms, run.a, run.b))
  }

  if out.is_empty() { "" } else { "\n{out}" }
}

fn section(weighed: Series, side: Side, matches: [Scheme], top: Size) -> Text {
  proved require matches == series.matching(weighed.schemes(), weighed.runs, side)

  // After the machine's label comes the verdict on just the schemes that match all of its runs.
  spec count = weighed.runs.count(run => run.reported(side) is not none)
  spec start = "\n{side.label}, over {count.with_noun("run")}: ".bytes
  claim if count == 0 {
    result == "\n{side.label}: no results.\n"
  } else if matches.is_empty() {
    result.bytes == start + no_match(weighed, side, count).bytes
  } else {
    start.is_prefix_of(result.bytes) and shows_matches(result.bytes[start.size..], matches)
  }

  run_count = weighed.runs.count(run => run.reported(side) is not none)
  if run_count == 0 { return "\n{side.label}: no results.\n" }

  opening = "\n{side.label}, over {run_count.with_noun("run")}: "
  if matches.is_empty() { return opening + no_match(weighed, side, run_count) }
  opening + match_list(weighed.runs, side, matches, top)
}

// Whether the text lists the matches, and goes on with the heading of the first one's replay.
spec fn shows_matches(text: [u8], matches: [Scheme]) -> Bool {
  any end in 0..text.size {
    verdict.is_list(text[..end], matches) and any run: WhichRun {
      run != :only and explain.presents_match(text[end..], matches, run)
    }
  }
}

fn match_list(runs: [Run], side: Side, matches: [Scheme], top: Size) -> Text {
  proved require not matches.is_empty()
  claim shows_matches(result.bytes, matches)

  for index, run in runs {
    reported = run.reported(side) else continue
    explainer = Explainer(:one_of_several(index), run.terms, top)
    return verdict.list(matches) + explainer.first_match(reported.value, matches)
  }

  panic("a machine that has a match has a result")
}

fn no_match(weighed: Series, side: Side, run_count: Size) -> Text {
  claim result.bytes
    == "no scheme matches every run.\n".bytes
      + advice(weighed.runs, side).bytes
      + closest_table(weighed.closest(side), run_count).bytes

  "no scheme matches every run.\n"
    + advice(weighed.runs, side)
    + closest_table(weighed.closest(side), run_count)
}

fn advice(runs: [Run], side: Side) -> Text {
  // It blames the order just when there's a conflict, and names the two runs of the first.
  claim result.bytes
    == if series.first_conflict(runs, side) is some(pair) {
      "Runs ".bytes
        + signed_decimal(pair.earlier + 1)
        + " and ".bytes
        + signed_decimal(pair.later + 1)
        + " have the same inputs and different results, so no fixed order explains them.\n".bytes
        + "Threads that add their totals as they finish can do that.\n".bytes
    } else {
      "Check the inputs, and try the machine's own --lanes and --threads.\n".bytes
    }

  pair = series.first_conflict(runs, side)
    else return "Check the inputs, and try the machine's own --lanes and --threads.\n"
  "Runs {pair.earlier + 1} and {pair.later + 1} have the same inputs and different results, so no "
    + "fixed order explains them.\nThreads that add their totals as they finish can do that.\n"
}

fn closest_table(closest: [Score], run_count: Size) -> Text {
  if closest.is_empty() { return "" }

  var rows: List<List<Text>> = [["closest, but not a match", "agrees in", "first miss"]]
  for score in closest {
    miss = score.first_miss else panic("a scheme with hits and no miss is a match")
    share = "{score.hits.with_commas()} of {run_count.with_commas()}"
    rows.push([score.scheme.name(), share, "run {miss + 1}"])
  }

  "\n" + show.indented_table(rows, [])
}
