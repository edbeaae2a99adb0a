// whysum FILE A B
//
// Exits with 0 once it has printed a report, whether or not anything matched, with 2 for a bad
// command line or input, and with 3 if the report couldn't be written.
import cli
import io
import system
import ./catalog { Shape }
import ./float { Format }
import ./number { Reported }
import ./report { Question }
import ./scheme { Count }
import ./search
import ./terms { BadLine, Terms }

// Explains why two machines got different results, A and B, for one sum or dot product.
//
// Each line of FILE has a term, or two factors with a space between them. A number is a decimal, a
// hex float such as 0x1.8p3, or a float's bits such as 0x4028000000000000.
data Options {
  file: cli.FileOrDash,   // the inputs, or - for standard input
  a: cli.AnyText,         // one machine's result
  b: cli.AnyText,         // the other's
  format: Format = :f64,  // the type that they calculated in
  lanes: List<Count>,     // try N lanes in place of the usual counts
  threads: List<Count>,   // try N threads in place of the usual counts, with every order
  top: Size = 5,          // show the N additions that lost the most
  explain: List<Text>,    // also show what this scheme lost
}

Options is cli.Cli {
  file as "FILE",
  a as "A",
  b as "B",
  format as "--type",
  lanes as "--lanes N",
  threads as "--threads N"

  top as "--top N"
  explain as "--explain SCHEME"
}

type BadInput { message: Text }

fn read_result(format: Format, label: Str, word: Str) -> Reported {
  number.read_result(format, word) catch problem {
    fail BadInput { message: "result {label}: \"{word}\" {problem.message}" }
  }
}

fn read_terms(format: Format, file: cli.FileOrDash) -> Terms {
  var inputs = Terms(format), line_number = 0
  io.reader_or_stdin(file.path()).each_line(line => {
    line_number += 1
    inputs.add_line(line)
  }) catch e {
    match e {
      BadLine(problem) => fail BadInput { message: "line {line_number}: {problem}" }
      io.Error(reason) => fail BadInput { message: "{reason}" }
    }
  }

  if inputs.count() == 0 { fail BadInput { message: "the input has no numbers" } }
  inputs
}

fn check_counts(option: Str, counts: [Count], shape: Shape) {
  limit = catalog.max_count(shape)
  if counts.any(count => count > limit) {
    fail BadInput { message: "{option}: can't be more than {limit} for this input" }
  }
}

fn answer(options: Options) -> Text {
  // The report is written from a trial of every scheme that was chosen.
  claim before report.write(_, trials, _) {
    last catalog.schemes returned chosen and trials.map(trial => trial.scheme) == chosen
  }

  claim if succeeds { last report.write returned text and result == text }

  a = read_result(options.format, "A", options.a.text())
  b = read_result(options.format, "B", options.b.text())
  question = Question { terms: read_terms(options.format, options.file), a, b, top: options.top }
  shape = Shape.of(question.terms)
  check_counts("--lanes", options.lanes, shape)
  check_counts("--threads", options.threads, shape)
  known = catalog.Known { lanes: options.lanes, threads: options.threads }
  trials = search.try_all(question.terms, catalog.schemes(shape, known))
  asked_for = options.explain.map(name => {
    trials.first_where(trial => trial.scheme.name() == name) else fail BadInput {
      message: "--explain: \"{name}\" isn't one of the schemes that were tried",
    }
  })

  report.write(question, trials, asked_for)
}

fn main() -> u8 {
  // A run that has a report, and exits with 0, has printed that report and nothing else.
  claim if result == 0 {
    every answer returned text { io.printed() == text.bytes }
  }

  options = cli.read<Options>("whysum") catch e { return cli.report(e) }
  text = answer(options) catch e {
    return io.report(2, "whysum: {system.unquoted_line(e.message)}")
  }

  io.with_stdout(add => add(text)) catch e { return io.report(3, "whysum: output was lost: {e}") }

  0
}
