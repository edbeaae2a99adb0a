// Writes what was found in two or more runs.
import ./report
import ./series { Run, Score, Series, Side }

pub fn write(weighed: Series) -> Text { introduction(weighed) }

fn introduction(weighed: Series) -> Text {
  terms = weighed.runs[0].terms
  var out = "{weighed.runs.size.with_commas()} runs of a {terms.kind()} in {terms.format.name}, "
  out.add("replayed under {weighed.tracks.size.with_commas()} schemes.\n\n")
  out + run_table(weighed) + digits_warnings(weighed.runs)
}

fn run_table(weighed: Series) -> Text {
  (scores_a, scores_b) = (weighed.scores(:a), weighed.scores(:b))
  var rows: List<List<Text>> = [["run", "terms", "match A", "left", "match B", "left", "file"]]
  for index, run in weighed.runs {
    (match_a, left_a) = counts(scores_a, index)
    (match_b, left_b) = counts(scores_b, index)
    terms = run.terms.count().with_commas()
    rows.push(["{index + 1}", terms, match_a, left_a, match_b, left_b, run.file])
  }

  report.indented_table(rows, [:right, :right, :right, :right, :right, :right])
}

// Returns how many schemes match one run, and how many match it and all those before it.
fn counts(scores: [Score], index: Int) -> (Text, Text) {
  if scores.all(score => score.outcomes[index] == :not_run) { return ("-", "-") }

  hits = scores.count(score => score.outcomes[index] == :hit)
  dropped = scores.count(score => score.first_miss is some(miss) and miss <= index)
  (hits.with_commas(), (scores.size - dropped).with_commas())
}

fn digits_warnings(runs: [Run]) -> Text {
  var out = ""
  for index, run in runs {
    for side in Side.all {
      reported = run.reported(side) else continue
      out.add(report.digits_warning(run.terms.format, "Run {index + 1}: {side.label}", reported))
    }
  }

  if out.is_empty() { "" } else { "\n{out}" }
}
