// Writes a replay for a report: a heading that says why it's shown, and then what it lost.
import big
import ./audit { Audit, Overflow }
import ./float { Float, Format }
import ./loss { Span }
import ./scheme { Scheme }
import ./search { Trial }
import ./show
import ./terms { Terms }
import ./total
import ./verdict
import ./which_run { WhichRun }

// Explains replays of one run. `top` is how many additions to show for each.
pub type Explainer {
  pub readonly run: WhichRun,
  pub readonly terms: read Terms,
  pub readonly exact_total: big.Integer,
  pub readonly top: Size,
}
  claim @exact_total.value() == @terms.total_before(@terms.count())

pub fn Explainer.new(run: WhichRun, terms: Terms, top: Size) -> Explainer {
  claim result.run == run and result.terms == terms and result.top == top

  Explainer { run, terms, exact_total: audit.exact_total(terms), top }
}

// Explains the first of the schemes that give a machine's result.
pub fn Explainer.first_match(self, reported: Float, matches: [Scheme]) -> Text {
  proved require not matches.is_empty()
  claim presents_match(result.bytes, matches, @run)

  reason = if matches.size == 1 { "the one match" } else { "the first match, only as an example" }
  @heading(matches[0], reason) + @errors(Trial { scheme: matches[0], result: reported })
}

// Explains the replay that came nearest to a result that has no match.
pub fn Explainer.near_miss(self, trial: Trial) -> Text {
  claim presents_near_miss(result.bytes, @run)

  reason = "not a match, but the nearest: {show.number(@terms.format, trial.result)}"
  @heading(trial.scheme, reason) + @errors(trial)
}

// Explains each trial that --explain asked for.
pub fn Explainer.all_asked_for(
  self,
  trials: [Trial],
  matches_a: [Scheme],
  matches_b: [Scheme],
) -> Text {
  claim result.bytes == trials.flat_map(trial => @on_request(trial, matches_a, matches_b).bytes)

  var out = ""
  for trial in trials { out.add(@on_request(trial, matches_a, matches_b)) }

  out
}

fn Explainer.on_request(self, trial: Trial, matches_a: [Scheme], matches_b: [Scheme]) -> Text {
  claim is_replay_of(result.bytes, trial.scheme, @run, "as asked".bytes)

  // Between the heading and the errors is one line, which names just the machines that list it.
  claim result.bytes
    == @heading(trial.scheme, request_reason(@terms.format, trial)).bytes
      + verdict.match_line_for(matches_a.has(trial.scheme), matches_b.has(trial.scheme))
      + @errors(trial).bytes

  @heading(trial.scheme, request_reason(@terms.format, trial))
    + verdict.match_line(trial.scheme, matches_a, matches_b)
    + @errors(trial)
}

fn request_reason(format: Format, trial: Trial) -> Text {
  "as asked, which gives {show.number(format, trial.result)}"
}

// Whether the text starts with a heading that calls the first of several matches only an example.
pub spec fn presents_match(text: [u8], matches: [Scheme], run: WhichRun) -> Bool {
  first = matches.first() else return false
  reason = if matches.size == 1 { "the one match" } else { "the first match, only as an example" }
  is_replay_of(text, first, run, reason.bytes + ")\n".bytes)
}

// Whether the text starts with a heading that doesn't pass a near miss off as a match.
pub spec fn presents_near_miss(text: [u8], run: WhichRun) -> Bool {
  any scheme: Scheme { is_replay_of(text, scheme, run, "not a match".bytes) }
}

spec fn is_replay_of(text: [u8], scheme: Scheme, run: WhichRun, reason: [u8]) -> Bool {
  on_run = match run {
    :only => []
    :one_of_several(index) => " on run ".bytes + signed_decimal(index + 1)
  }

  ("\n  Replay of ".bytes + scheme.spelling() + on_run + " (".bytes + reason).is_prefix_of(text)
}

fn Explainer.heading(self, scheme: Scheme, reason: Str) -> Text {
  "\n  Replay of {scheme.name()}{@run.after_scheme()} ({reason})\n"
}

fn Explainer.errors(self, trial: Trial) -> Text {
  format = @terms.format
  record = audit.run(@terms, trial.scheme, @top)
  if record.result != trial.result { panic("the search and the audit got different results") }
  if record.first_overflow is some(first) { return "  {overflow(first)}\n" }

  lost = record.lost_in_additions.add(record.lost_in_products)
  if total.grains_of(format.unpack(record.result)).add(lost) != @exact_total {
    panic("a replay's result and errors don't add up to the exact total")
  }

  var out = "  It lost {show.error(lost)} against the exact total: "
  out.add("{show.error(record.lost_in_additions)} in ")
  out.add(record.rounded_additions.with_noun("rounded addition", "rounded additions"))
  if @terms.is_dot_product() and not trial.scheme.is_fused {
    out.add(", {show.error(record.lost_in_products)} in products")
  }

  "{out}.\n{loss_table(format, record)}"
}

fn overflow(place: Overflow) -> Text {
  cause = match place {
    :product(index) => "the product of term {index + 1}"
    :addition(left, right) => "adding {span_text(right)} to {span_text(left)}"
  }

  "It first overflowed in {cause}, so its errors have no total."
}

fn loss_table(format: Format, record: Audit) -> Text {
  if record.worst.is_empty() { return "" }

  var rows: List<List<Text>> = [["lost most", "by adding", "to", "which gave"]]
  for loss in record.worst {
    lost = show.error(total.grains_in(loss.lost))
    rows.push([lost, span_text(loss.right), span_text(loss.left), show.number(format, loss.result)])
  }

  "\n" + show.indented_table(rows, [:right])
}

fn span_text(span: Span) -> Text {
  if span.count == 0 { return "zero" }
  if span.count == 1 { return "term {span.first + 1}" }

  range = "terms {span.first + 1}-{span.last + 1}"
  if span.count == span.last - span.first + 1 { range } else { "{span.count} of {range}" }
}
