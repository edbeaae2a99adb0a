// Says how many schemes match a result, and names them.
import ./float { Float, Format }
import ./scheme { Scheme }

const page_width = 100

pub spec fn is_verdict(text: [u8], matches: [Scheme]) -> Bool {
  if matches.is_empty() {
    return text == nan_verdict.bytes or text == no_match_verdict.bytes
  }

  is_list(text, matches)
}

// Whether the text says how many schemes match, without calling any of them the cause, and then has
// their names and nothing else.
pub spec fn is_list(text: [u8], matches: [Scheme]) -> Bool {
  opening = if matches.size == 1 {
    "1 scheme matches bit for bit. One that wasn't tried might match too.\n".bytes
  } else {
    decimal_with_commas(matches.size)
      + " schemes match bit for bit. Any of them could have given it, ".bytes
      + "so none is the certain cause.\n".bytes
  }

  opening.is_prefix_of(text) and names_just(text[opening.size..], matches)
}

spec fn names_just(text: [u8], schemes: [Scheme]) -> Bool {
  text.word_list() == schemes.map(each => each.spelling())
}

const nan_verdict = "no scheme matches, since a NaN's bits say nothing about the order of a sum.\n"

const no_match_verdict: Text =
  "no scheme matches. Check that the inputs are exactly the machine's, and try its own\n"
    + "--lanes and --threads. Threads that add their totals as they finish aren't replayed.\n"

// Returns the verdict on a single run's result.
pub fn write(format: Format, reported: Float, matches: [Scheme]) -> Text {
  claim is_verdict(result.bytes, matches)

  if not matches.is_empty() { return list(matches) }
  if format.is_nan(reported) { nan_verdict } else { no_match_verdict }
}

pub fn list(matches: [Scheme]) -> Text {
  proved require not matches.is_empty()
  claim is_list(result.bytes, matches)

  if matches.size == 1 {
    "1 scheme matches bit for bit. One that wasn't tried might match too.\n" + name_columns(matches)
  } else {
    "{matches.size.with_commas()} schemes match bit for bit. Any of them could have given it, "
      + "so none is the certain cause.\n{name_columns(matches)}"
  }
}

pub spec fn match_line_for(is_in_a: Bool, is_in_b: Bool) -> [u8] {
  machines = if is_in_a == is_in_b {
    if is_in_a { "A and B" } else { "neither A nor B" }
  } else {
    if is_in_a { "A" } else { "B" }
  }

  "  It matches ".bytes + machines.bytes + ".\n".bytes
}

// Says which machine a scheme matches, given each machine's matches.
pub fn match_line(asked: Scheme, matches_a: [Scheme], matches_b: [Scheme]) -> Text {
  claim result.bytes == match_line_for(matches_a.has(asked), matches_b.has(asked))

  match (matches_a.has(asked), matches_b.has(asked)) {
    (true, true) => "  It matches A and B.\n"
    (true, false) => "  It matches A.\n"
    (false, true) => "  It matches B.\n"
    (false, false) => "  It matches neither A nor B.\n"
  }
}

// Lays the names out in rows. They're plain ASCII, so each byte takes one column of the terminal.
fn name_columns(schemes: [Scheme]) -> Text {
  claim names_just(result.bytes, schemes)

  names = schemes.map(each => each.name())
  widest = names.map(name => name.size).max() else return ""
  per_row = max(page_width / (widest + 2), 1)
  var widths = List.filled(per_row, 0)
  for index, name in names {
    widths[index % per_row] = max(widths[index % per_row], name.size)
  }

  var out = ""
  for index, name in names {
    invariant names_just(out.bytes, schemes[..index])

    column = index % per_row
    ends_row = column == per_row - 1 or index == names.size - 1
    gap: Text = if ends_row { "\n" } else { "".pad_end(widths[column] - name.size) }
    proof cell_adds_word(out.bytes, name.bytes, gap.bytes)
    out.add("  {name}{gap}")
  }

  out
}

proof fn cell_adds_word(text: [u8], word: [u8], gap: [u8]) {
  require scheme.is_word(word), every c in gap { c.is_space() }
  claim (text + [' ', ' '] + word + gap).word_list() == text.word_list() + [word]

  prove (word + gap).word_list() == [word]
}
