// Writes what was found in a single run.
import big
import ./float { Float, Format }
import ./number { Reported }
import ./explain { Explainer }
import ./ideal
import ./scheme { Scheme }
import ./search { Trial }
import ./show
import ./terms { Terms }
import ./total
import ./verdict { is_verdict }
import ./warnings

// The exact total is shown to this many more digits than a float needs.
const extra_total_digits = 4

const luck_caveat = "\nOn one run, a calculation that isn't replayed often matches by luck. Add runs of other lengths.\n"

// `top` is how many additions to show for each replay.
pub data Question { terms: Terms, a: Reported, b: Reported, top: Size }

// `asked_for` has the trials that the user wants explained, whether or not they match.
pub fn write(question: Question, trials: [Trial], asked_for: [Trial]) -> Text {
  // The report is only ever given the results that an IEEE 754 machine would get.
  proved require every trial in trials {
    trial.result == ideal.result_of(question.terms, trial.scheme)
  }

  // Each result gets its own section, under its own label.
  spec shown = Explainer(:only, question.terms, question.top)
  spec found_a = search.find_matches(question.terms.format, trials, question.a.value)
  spec found_b = search.find_matches(question.terms.format, trials, question.b.value)
  spec sections = if question.a.value == question.b.value {
    section(shown, trials, "A and B", question.a.value, found_a).bytes
  } else {
    section(shown, trials, "A", question.a.value, found_a).bytes
      + section(shown, trials, "B", question.b.value, found_b).bytes
  }

  // The caveat about luck comes last, just when a scheme matches either result.
  spec has_match = not search.matching(question.terms.format, trials, question.a.value).is_empty()
    or not search.matching(question.terms.format, trials, question.b.value).is_empty()

  claim result.bytes
    == introduction(question, trials.size, shown.exact_total).bytes
      + sections
      + shown.all_asked_for(asked_for, found_a, found_b).bytes
      + (if has_match { luck_caveat } else { "" }).bytes

  (a, b) = (question.a.value, question.b.value)
  matches_a = search.find_matches(question.terms.format, trials, a)
  matches_b = search.find_matches(question.terms.format, trials, b)
  explainer = Explainer(:only, question.terms, question.top)
  var out = introduction(question, trials.size, explainer.exact_total)
  if a == b {
    out.add(section(explainer, trials, "A and B", a, matches_a))
  } else {
    out.add(section(explainer, trials, "A", a, matches_a))
    out.add(section(explainer, trials, "B", b, matches_b))
  }

  out.add(explainer.all_asked_for(asked_for, matches_a, matches_b))
  if matches_a.is_empty() and matches_b.is_empty() { out } else { out + luck_caveat }
}

fn introduction(question: Question, scheme_count: Size, exact_total: big.Integer) -> Text {
  Question { terms, a, b, .. } = question
  var out =
    "A {terms.kind()} of {terms.count().with_noun("term", "terms")} in {terms.format.name}, "
  out.add("replayed under {scheme_count.with_commas()} schemes.\n\n")
  out.add(overview(terms.format, a.value, b.value, exact_total))
  out + warnings.write(:only, terms, a, b)
}

fn section(
  explainer: Explainer,
  trials: [Trial],
  label: Str,
  reported: Float,
  matches: [Scheme],
) -> Text {
  proved require explainer.run == :only
  proved require matches == search.matching(explainer.terms.format, trials, reported)

  // After its label comes the verdict on just the schemes that match, and then a replay.
  spec start = label.size + 3
  claim result.starts_with("\n{label}: ")
  claim any end in start..result.size {
    is_verdict(result.bytes[start..end], matches) and presents_example(result.bytes[end..], matches)
  }

  format = explainer.terms.format
  opening = "\n{label}: {verdict.write(format, reported, matches)}"
  replay = if matches.is_empty() {
    explainer.near_miss(search.find_nearest(format, trials, reported))
  } else {
    explainer.first_match(reported, matches)
  }

  opening + replay
}

// Whether the text starts with a replay's heading, which calls one of several matches only an
// example, and never passes a near miss off as a match.
spec fn presents_example(text: [u8], matches: [Scheme]) -> Bool {
  if matches.is_empty() { return explain.presents_near_miss(text, :only) }
  explain.presents_match(text, matches, :only)
}

fn overview(format: Format, a: Float, b: Float, exact_total: big.Integer) -> Text {
  var rows: List<List<Text>> = [["", "value", "bits", "exact total - value"]]
  for (label, x) in [("A", a), ("B", b)] {
    shortfall = if format.is_finite(x) {
      show.error(exact_total.sub(total.grains_of(format.unpack(x))))
    } else {
      ""
    }

    rows.push([
      label,
      show.number(format, x),
      if format.is_nan(x) { "" } else { show.bits(format, x) },
      shortfall,
    ])
  }

  rows.push(["exact total", show.amount(exact_total, format.digits + extra_total_digits)])
  show.indented_table(rows, []) + "\nA and B {difference(format, a, b)}.\n"
}

fn difference(format: Format, a: Float, b: Float) -> Text {
  if format.is_nan(a) or format.is_nan(b) { return "can't be compared, because of a NaN" }
  if a == b { return "have the same bits" }
  if not format.is_finite(a) or not format.is_finite(b) { return "differ by an infinity" }

  steps = search.steps_apart(format, a, b)
  if steps == 0 { return "differ only in the sign of zero" }
  "are {steps.text().with_commas()} {if steps == 1 { "ulp" } else { "ulps" }} apart"
}
