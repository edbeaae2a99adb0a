// Writes what was found.
import big
import unicode { Align }
import ./float { Float, Format }
import ./number { Reported }
import ./audit { Audit, Overflow }
import ./loss { Span }
import ./search { Finding, Trial }
import ./show
import ./terms { Terms }
import ./total
import ./verdict

// Errors are shown to this many digits, and the exact total to this many more than a float has.
const error_digits = 4

// `top` is how many additions to show for each replay.
pub data Question { terms: Terms, a: Reported, b: Reported, top: Size }

// `asked_for` has the trials that the user wants explained, whether or not they match.
pub fn write(question: Question, trials: [Trial], asked_for: [Trial]) -> Text {
  Question { terms, a, b, top } = question
  kind = if terms.is_dot_product() { "dot product" } else { "sum" }
  var out = "A {kind} of {terms.count().with_noun("term", "terms")} in {terms.format.name}, "
  out.add("replayed under {trials.size.with_commas()} schemes.\n\n")

  exact_total = audit.exact_total(terms)
  out.add(overview(terms.format, a.value, b.value, exact_total))
  out.add(digits_warning(terms.format, "A", a) + digits_warning(terms.format, "B", b))

  results = if a.value == b.value { [("A and B", a)].list() } else { [("A", a), ("B", b)].list() }
  for (label, reported) in results {
    finding = search.find(terms.format, trials, reported.value)
    out.add("\n{label}: {verdict.write(terms.format, finding, reported.value)}")

    (example, reason) = example_of(terms.format, finding)
    out.add(explanation(terms, example, reason, top, exact_total))
  }

  for trial in asked_for {
    out.add(
      explanation(
        terms,
        trial,
        "as asked, which gives {show.number(terms.format, trial.result)}",
        top,
        exact_total,
      )
    )
  }

  out
}

fn overview(format: Format, a: Float, b: Float, exact_total: big.Integer) -> Text {
  var rows: List<List<Text>> = [["", "value", "bits", "exact total - value"]]
  for (label, x) in [("A", a), ("B", b)] {
    shortfall = if format.is_finite(x) { signed(exact_total.sub(grains(format, x))) } else { "" }
    rows.push([
      label,
      show.number(format, x),
      if format.is_nan(x) { "" } else { show.bits(format, x) },
      shortfall,
    ])
  }

  rows.push(["exact total", show.amount(exact_total, format.digits + error_digits)])
  indented_table(rows, []) + "\nA and B {difference(format, a, b)}.\n"
}

fn difference(format: Format, a: Float, b: Float) -> Text {
  if format.is_nan(a) or format.is_nan(b) { return "can't be compared, because of a NaN" }
  if a == b { return "have the same bits" }
  if not format.is_finite(a) or not format.is_finite(b) { return "differ by an infinity" }

  steps = search.steps_apart(format, a, b)
  if steps == 0 { return "differ only in the sign of zero" }
  "are {steps.text().with_commas()} {if steps == 1 { "ulp" } else { "ulps" }} apart"
}

fn digits_warning(format: Format, label: Str, reported: Reported) -> Text {
  count = reported.few_digits else return ""
  "{label} has only {count} of {format.digits} digits. If printing cut it short, "
    + "these aren't the machine's bits.\n"
}

// Returns the replay whose errors are shown for a finding, and the words that say why.
fn example_of(format: Format, finding: Finding) -> (Trial, Text) {
  match finding {
    :ambiguous(trials) => (trials[0], "the first match, only as an example")
    :lone(trial) => (trial, "the one match")
    :unmatched(nearest) =>
      (nearest, "not a match, but the nearest: {show.number(format, nearest.result)}")
  }
}

fn explanation(
  terms: Terms,
  trial: Trial,
  reason: Str,
  top: Size,
  exact_total: big.Integer,
) -> Text {
  format = terms.format
  record = audit.run(terms, trial.scheme, top)
  if record.result != trial.result { panic("the search and the audit got different results") }

  heading = "\n  Replay of {trial.scheme.name()} ({reason})\n"
  if record.first_overflow is some(place) { return "{heading}  {overflow(place)}\n" }

  lost = record.lost_in_additions.add(record.lost_in_products)
  if grains(format, record.result).add(lost) != exact_total {
    panic("a replay's result and errors don't add up to the exact total")
  }

  var out = "{heading}  It lost {signed(lost)} against the exact total: "
  out.add("{signed(record.lost_in_additions)} in ")
  out.add(record.rounded_additions.with_noun("rounded addition", "rounded additions"))
  if terms.is_dot_product() and not trial.scheme.is_fused {
    out.add(", {signed(record.lost_in_products)} in products")
  }

  "{out}.\n{loss_table(format, record)}"
}

fn overflow(place: Overflow) -> Text {
  cause = match place {
    :product(index) => "the product of term {index + 1}"
    :addition(left, right) => "adding {span_text(right)} to {span_text(left)}"
  }

  "It first overflowed in {cause}, so its errors have no total."
}

fn loss_table(format: Format, record: Audit) -> Text {
  if record.worst.is_empty() { return "" }

  var rows: List<List<Text>> = [["lost most", "by adding", "to", "which gave"]]
  for loss in record.worst {
    lost = signed(total.grains_in(loss.lost))
    rows.push([lost, span_text(loss.right), span_text(loss.left), show.number(format, loss.result)])
  }

  "\n" + indented_table(rows, [:right])
}

fn span_text(span: Span) -> Text {
  if span.count == 0 { return "zero" }
  if span.count == 1 { return "term {span.first + 1}" }

  range = "terms {span.first + 1}-{span.last + 1}"
  if span.count == span.last - span.first + 1 { range } else { "{span.count} of {range}" }
}

fn indented_table(rows: [List<Text>], alignments: [Align]) -> Text {
  unicode.format_table(rows, alignments).lines().map(line => "  {line.trim_end()}\n").join("")
}

fn grains(format: Format, x: Float) -> big.Integer { total.grains_of(format.unpack(x)) }

fn signed(amount: big.Integer) -> Text {
  (if amount.sign() > 0 { "+" } else { "" }) + show.amount(amount, error_digits)
}
