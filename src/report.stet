// Writes what was found.
import big
import ./float { Float, Format }
import ./number { Reported }
import ./audit { Audit, Overflow }
import ./ideal
import ./scheme { Scheme }
import ./loss { Span }
import ./search { Finding, Trial }
import ./show
import ./terms { Terms }
import ./total
import ./verdict { Listed, is_verdict }
import ./warnings

// The exact total is shown to this many more digits than a float needs.
const extra_total_digits = 4

const luck_caveat = "\nOn one run, a calculation that isn't replayed often matches by luck. Add runs of other lengths.\n"

// `top` is how many additions to show for each replay.
pub data Question { terms: Terms, a: Reported, b: Reported, top: Size }

// `asked_for` has the trials that the user wants explained, whether or not they match.
pub fn write(question: Question, trials: [Trial], asked_for: [Trial]) -> Text {
  // The report is only ever given the results that an IEEE 754 machine would get.
  proved require every trial in trials {
    trial.result == ideal.result_of(question.terms, trial.scheme)
  }

  // Each result gets its own section, under its own label.
  spec sum = audit.exact_total(question.terms)
  spec sections = if question.a.value == question.b.value {
    section(question, trials, "A and B", question.a.value, sum).bytes
  } else {
    section(question, trials, "A", question.a.value, sum).bytes
      + section(question, trials, "B", question.b.value, sum).bytes
  }

  // The caveat about luck comes last, just when a scheme matches either result.
  spec has_match = not search.matching(question.terms.format, trials, question.a.value).is_empty()
    or not search.matching(question.terms.format, trials, question.b.value).is_empty()

  claim result.bytes
    == introduction(question, trials.size, sum).bytes
      + sections
      + explanations_asked_for(
        question.terms,
        question.top,
        asked_for,
        listed_for(question, trials),
        "",
        sum,
      ).bytes
      + (if has_match { luck_caveat } else { "" }).bytes

  (a, b) = (question.a.value, question.b.value)
  exact_total = audit.exact_total(question.terms)
  var out = introduction(question, trials.size, exact_total)
  if a == b {
    out.add(section(question, trials, "A and B", a, exact_total))
  } else {
    out.add(section(question, trials, "A", a, exact_total))
    out.add(section(question, trials, "B", b, exact_total))
  }

  listed = listed_for(question, trials)
  out.add(explanations_asked_for(question.terms, question.top, asked_for, listed, "", exact_total))
  if listed.a.is_empty() and listed.b.is_empty() { out } else { out + luck_caveat }
}

fn listed_for(question: Question, trials: [Trial]) -> Listed {
  spec format = question.terms.format
  claim result.a == search.matching(format, trials, question.a.value).map(trial => trial.scheme)
  claim result.b == search.matching(format, trials, question.b.value).map(trial => trial.scheme)

  Question { terms, a, b, .. } = question
  Listed {
    a: search.find_matches(terms.format, trials, a.value).map(trial => trial.scheme),
    b: search.find_matches(terms.format, trials, b.value).map(trial => trial.scheme),
  }
}

fn introduction(question: Question, scheme_count: Size, exact_total: big.Integer) -> Text {
  Question { terms, a, b, .. } = question
  var out =
    "A {terms.kind()} of {terms.count().with_noun("term", "terms")} in {terms.format.name}, "
  out.add("replayed under {scheme_count.with_commas()} schemes.\n\n")
  out.add(overview(terms.format, a.value, b.value, exact_total))
  out + warnings.write(:only, terms, a, b)
}

fn section(
  question: Question,
  trials: [Trial],
  label: Str,
  reported: Float,
  exact_total: big.Integer,
) -> Text {
  // After its label comes the verdict on just the trials that match, and then a replay.
  spec matches = search.matching(question.terms.format, trials, reported)
  spec start = label.size + 3
  claim result.starts_with("\n{label}: ")
  claim any end in start..result.size {
    is_verdict(result.bytes[start..end], matches) and presents_example(result.bytes[end..], matches)
  }

  format = question.terms.format
  finding = search.find(format, trials, reported)
  opening = "\n{label}: {verdict.write(format, finding, reported)}"
  (example, reason) = example_of(format, finding)
  replay = explanation(question.terms, question.top, example, "", reason, exact_total)
  spec whole = opening.bytes + replay.bytes

  prove whole[opening.size..] == replay.bytes and presents_example(replay.bytes, matches)
  opening + replay
}

// Whether the text starts with a replay's heading, which calls one of several matches only an
// example, and never passes a near miss off as a match.
spec fn presents_example(text: [u8], matches: [Trial]) -> Bool {
  first = matches.first()
    else return any scheme: Scheme { is_replay_of(text, scheme, [], "not a match".bytes) }

  presents_match(text, first.scheme, [], matches.size)
}

pub spec fn presents_match(text: [u8], first: Scheme, place: [u8], match_count: Int) -> Bool {
  reason = if match_count == 1 { "the one match" } else { "the first match, only as an example" }
  is_replay_of(text, first, place, reason.bytes + ")\n".bytes)
}

pub spec fn is_replay_of(text: [u8], scheme: Scheme, place: [u8], reason: [u8]) -> Bool {
  ("\n  Replay of ".bytes + scheme.spelling() + place + " (".bytes + reason).is_prefix_of(text)
}

pub fn explanations_asked_for(
  terms: Terms,
  top: Size,
  trials: [Trial],
  listed: Listed,
  place: Str,
  exact_total: big.Integer,
) -> Text {
  claim result.bytes == trials.flat_map(
    trial => explanation_asked_for(terms, top, trial, listed, place, exact_total).bytes
  )

  var out = ""
  for trial in trials {
    out.add(explanation_asked_for(terms, top, trial, listed, place, exact_total))
  }

  out
}

fn explanation_asked_for(
  terms: Terms,
  top: Size,
  trial: Trial,
  listed: Listed,
  place: Str,
  exact_total: big.Integer,
) -> Text {
  // Between the heading and the errors is one line, which names just the machines that list it.
  claim result.bytes
    == heading(trial.scheme, place, asked_reason(terms.format, trial)).bytes
      + verdict.match_line_for(listed.a.has(trial.scheme), listed.b.has(trial.scheme))
      + errors(terms, top, trial, exact_total).bytes

  heading(trial.scheme, place, asked_reason(terms.format, trial))
    + listed.match_line(trial.scheme)
    + errors(terms, top, trial, exact_total)
}

fn asked_reason(format: Format, trial: Trial) -> Text {
  "as asked, which gives {show.number(format, trial.result)}"
}

fn overview(format: Format, a: Float, b: Float, exact_total: big.Integer) -> Text {
  var rows: List<List<Text>> = [["", "value", "bits", "exact total - value"]]
  for (label, x) in [("A", a), ("B", b)] {
    shortfall = if format.is_finite(x) {
      show.error(exact_total.sub(grains(format, x)))
    } else {
      ""
    }

    rows.push([
      label,
      show.number(format, x),
      if format.is_nan(x) { "" } else { show.bits(format, x) },
      shortfall,
    ])
  }

  rows.push(["exact total", show.amount(exact_total, format.digits + extra_total_digits)])
  show.indented_table(rows, []) + "\nA and B {difference(format, a, b)}.\n"
}

fn difference(format: Format, a: Float, b: Float) -> Text {
  if format.is_nan(a) or format.is_nan(b) { return "can't be compared, because of a NaN" }
  if a == b { return "have the same bits" }
  if not format.is_finite(a) or not format.is_finite(b) { return "differ by an infinity" }

  steps = search.steps_apart(format, a, b)
  if steps == 0 { return "differ only in the sign of zero" }
  "are {steps.text().with_commas()} {if steps == 1 { "ulp" } else { "ulps" }} apart"
}

// Returns the replay whose errors are shown for a finding, and the words that say why.
fn example_of(format: Format, finding: Finding) -> (Trial, Text) {
  match finding {
    :ambiguous(trials) => (trials[0], match_reason(trials.size))
    :lone(trial) => (trial, match_reason(1))
    :unmatched(nearest) =>
      (nearest, "not a match, but the nearest: {show.number(format, nearest.result)}")
  }
}

pub fn match_reason(match_count: Size) -> Str {
  if match_count == 1 { "the one match" } else { "the first match, only as an example" }
}

pub fn explanation(
  terms: Terms,
  top: Size,
  trial: Trial,
  place: Str,
  reason: Str,
  exact_total: big.Integer,
) -> Text {
  claim is_replay_of(result.bytes, trial.scheme, place.bytes, reason.bytes + ")\n".bytes)

  heading(trial.scheme, place, reason) + errors(terms, top, trial, exact_total)
}

// `place` follows the scheme's name, as in " on run 2". It's empty if there's only one run.
fn heading(scheme: Scheme, place: Str, reason: Str) -> Text {
  "\n  Replay of {scheme.name()}{place} ({reason})\n"
}

fn errors(terms: Terms, top: Size, trial: Trial, exact_total: big.Integer) -> Text {
  format = terms.format
  record = audit.run(terms, trial.scheme, top)
  if record.result != trial.result { panic("the search and the audit got different results") }
  if record.first_overflow is some(first) { return "  {overflow(first)}\n" }

  lost = record.lost_in_additions.add(record.lost_in_products)
  if grains(format, record.result).add(lost) != exact_total {
    panic("a replay's result and errors don't add up to the exact total")
  }

  var out = "  It lost {show.error(lost)} against the exact total: "
  out.add("{show.error(record.lost_in_additions)} in ")
  out.add(record.rounded_additions.with_noun("rounded addition", "rounded additions"))
  if terms.is_dot_product() and not trial.scheme.is_fused {
    out.add(", {show.error(record.lost_in_products)} in products")
  }

  "{out}.\n{loss_table(format, record)}"
}

fn overflow(place: Overflow) -> Text {
  cause = match place {
    :product(index) => "the product of term {index + 1}"
    :addition(left, right) => "adding {span_text(right)} to {span_text(left)}"
  }

  "It first overflowed in {cause}, so its errors have no total."
}

fn loss_table(format: Format, record: Audit) -> Text {
  if record.worst.is_empty() { return "" }

  var rows: List<List<Text>> = [["lost most", "by adding", "to", "which gave"]]
  for loss in record.worst {
    lost = show.error(total.grains_in(loss.lost))
    rows.push([lost, span_text(loss.right), span_text(loss.left), show.number(format, loss.result)])
  }

  "\n" + show.indented_table(rows, [:right])
}

fn span_text(span: Span) -> Text {
  if span.count == 0 { return "zero" }
  if span.count == 1 { return "term {span.first + 1}" }

  range = "terms {span.first + 1}-{span.last + 1}"
  if span.count == span.last - span.first + 1 { range } else { "{span.count} of {range}" }
}

fn grains(format: Format, x: Float) -> big.Integer { total.grains_of(format.unpack(x)) }
