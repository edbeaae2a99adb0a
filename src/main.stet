// whysum FILE A B [FILE A B]...
//
// Exits with 0 once it has printed a report, whether or not anything matched, with 2 for a bad
// command line or input, and with 3 if the report couldn't be written.
import cli
import io
import system
import ./catalog { Shape }
import ./float { Format }
import ./number { Reported }
import ./report { Question }
import ./scheme { Count, Scheme }
import ./search { Trial }
import ./series { Run, Series }
import ./series_report
import ./terms { BadLine, Terms }

// Explains why two machines got different results, A and B, for one sum or dot product.
//
// Each line of FILE has a term, or two factors with a space between them. A number is a decimal, a
// hex float such as 0x1.8p3, or a float's bits such as 0x4028000000000000.
//
// Several runs of the same two machines are weighed together. A result may then be none, where that
// machine wasn't run.
data Options {
  file: Text,               // the inputs, or - for standard input
  a: cli.AnyText,           // one machine's result
  b: cli.AnyText,           // the other's
  more: List<cli.AnyText>,  // more runs
  format: Format = :f64,    // the type that they calculated in
  lanes: List<Count>,       // try N lanes in place of the usual counts
  threads: List<Count>,     // try N threads in place of the usual counts, with every order
  top: Size = 5,            // show the N additions that lost the most
  explain: List<Text>,      // also show what this scheme lost
}

Options is cli.Cli {
  file as "FILE",
  a as "A",
  b as "B",
  more as "FILE A B",
  format as "--type",
  lanes as "--lanes N",
  threads as "--threads N"

  top as "--top N"
  explain as "--explain SCHEME"
}

// The limits allow any argument to be read, so these say that only a FILE is ever opened.
claim never uses files except [io.reader_or_stdin, io.Reader.each_line]

claim before io.reader_or_stdin(path) { last path_named returned named and identical(path, named) }

claim before path_named(file, _) {
  last read_options returned options and is_file(options, file)
}

// Whether the name is the first operand of a triple.
spec fn is_file(options: Options, name: Str) -> Bool {
  name == options.file or any index, word in options.more { index % 3 == 0 and name == word.text() }
}

type BadInput { message: Text }

fn read_result(format: Format, label: Str, word: Str) -> Reported {
  number.read_result(format, word) catch problem {
    fail BadInput { message: "result {label}: \"{word}\" {problem.message}" }
  }
}

// Every operand is parsed as text, since cli has no type for a list that mixes files with results
// such as -inf. Only an argument can become a path, so this finds the one that has the file's name.
fn path_named(file: Str, arguments: [system.Setting]) -> Path? {
  claim if succeeds and result is some(path) {
    any argument in arguments { argument == file and identical(path, path_of(argument)) }
  }

  if file == "-" { return none }
  if file.is_empty() {
    fail BadInput { message: "FILE: the path is empty (see --help)" }
  }

  for argument in arguments {
    if argument == file { return path_of(argument) }
  }

  panic("every operand is an argument")
}

fn path_of(argument: system.Setting) -> Path { "{argument}" }

fn read_terms(format: Format, path: Path?) -> Terms {
  var inputs = Terms(format), line_number = 0
  io.reader_or_stdin(path).each_line(line => {
    line_number += 1
    inputs.add_line(line)
  }) catch e {
    match e {
      BadLine(problem) => fail BadInput { message: "line {line_number}: {problem}" }
      io.Error(reason) => fail BadInput { message: "{reason}" }
    }
  }

  if inputs.count() == 0 { fail BadInput { message: "the input has no numbers" } }
  inputs
}

fn read_run(format: Format, words: [Text], arguments: [system.Setting], earlier: [Run]) -> Run {
  [file, a_word, b_word] = words else fail BadInput { message: "needs all of FILE A B" }
  a = if a_word == "none" { none } else { read_result(format, "A", a_word) }
  b = if b_word == "none" { none } else { read_result(format, "B", b_word) }
  if a is none and b is none { fail BadInput { message: "A and B can't both be none" } }
  if file == "-" and earlier.any(run => run.file == "-") {
    fail BadInput { message: "standard input can only be named once" }
  }

  inputs = read_terms(format, path_named(file, arguments))
  if earlier.first() is some(first) and first.terms.is_dot_product() != inputs.is_dot_product() {
    fail BadInput { message: "it's a {inputs.kind()}, but the first run is a {first.terms.kind()}" }
  }

  Run { file, terms: inputs, a, b }
}

fn read_runs(options: Options, arguments: [system.Setting]) -> List<Run> {
  first: List<Text> = [options.file, options.a.text(), options.b.text()]
  operands = first + options.more.map(word => word.text())
  var runs = List<Run>()
  for words in operands.chunks(3) {
    run = read_run(options.format, words, arguments, runs) catch e {
      fail BadInput { message: "run {runs.size + 1}: {e.message}" }
    }

    runs.push(run)
  }

  runs
}

fn check_counts(option: Str, counts: [Count], shape: Shape) {
  limit = catalog.max_count(shape)
  if counts.any(count => count > limit) {
    fail BadInput { message: "{option}: can't be more than {limit} for this input" }
  }
}

fn choose_schemes(options: Options, shape: Shape) -> List<Scheme> {
  check_counts("--lanes", options.lanes, shape)
  check_counts("--threads", options.threads, shape)
  catalog.schemes(shape, catalog.Known { lanes: options.lanes, threads: options.threads })
}

fn trials_named(names: [Text], trials: [Trial]) -> List<Trial> {
  names.map(name => {
    trials.first_where(trial => trial.scheme.name() == name) else fail BadInput {
      message: "--explain: \"{name}\" isn't one of the schemes that were tried",
    }
  })
}

fn answer_one(options: Options, arguments: [system.Setting]) -> Text {
  // The report is written from a trial of every scheme that was chosen.
  claim before report.write(_, trials, _) {
    last catalog.schemes returned chosen and trials.map(trial => trial.scheme) == chosen
  }

  claim if succeeds { last report.write returned text and result == text }

  a = read_result(options.format, "A", options.a.text())
  b = read_result(options.format, "B", options.b.text())
  path = path_named(options.file, arguments)
  question = Question { terms: read_terms(options.format, path), a, b, top: options.top }
  trials = search.try_all(question.terms, choose_schemes(options, Shape.of(question.terms)))
  report.write(question, trials, trials_named(options.explain, trials))
}

fn answer_several(options: Options, arguments: [system.Setting]) -> Text {
  // The report is written from the runs that were read, under every scheme that was chosen.
  claim before series_report.write(weighed, _, _) {
    (last read_runs returned runs and weighed.runs == runs)
      and (last catalog.schemes returned chosen and weighed.schemes() == chosen)
  }

  claim before catalog.schemes(shape, _) {
    last read_runs returned runs and shape == series.shape_of(runs)
  }

  claim if succeeds { last series_report.write returned text and result == text }

  runs = read_runs(options, arguments)
  schemes = choose_schemes(options, series.shape_of(runs))
  replayed = Series(runs, schemes)
  asked_for = trials_named(options.explain, replayed.trials_of_first_run())
  series_report.write(replayed, options.top, asked_for)
}

fn answer(options: Options, arguments: [system.Setting]) -> Text {
  claim if succeeds and options.more.is_empty() { last answer_one returned text and result == text }
  claim if succeeds and not options.more.is_empty() {
    last answer_several returned text and result == text
  }

  if options.more.is_empty() {
    answer_one(options, arguments)
  } else {
    answer_several(options, arguments)
  }
}

// Returns the words before any -- that start with two dashes, and aren't in the place of a value.
fn option_words(words: [Str]) -> List<Str> {
  end = words.find("--") else words.size
  var options = List<Str>(), index = 0
  while index < end {
    word = words[index]
    index += 1
    if not word.starts_with("--") { continue }

    // Every option but --help takes a value, which is the next word unless it's joined on by =.
    options.push(word)
    if not word.has('=') { index += 1 }
  }

  options
}

// Returns cli's refusal of the first option that's unknown, or has a value that it doesn't take, as
// in --help=x. So that a result can be -inf, cli takes such a word for an operand once it has seen
// a FILE. Each is therefore tried in first place.
fn first_bad_option(words: [Str]) -> cli.Error? {
  for word in option_words(words) {
    _ = cli.parse<Options>("whysum", [word, "FILE", "A", "B"]) catch e {
      if e.reason is :unknown_option | :unexpected_value { return e }
    }
  }

  none
}

// A request for help wins over any refusal, since the help says how to mend the command. Next comes
// a bad option, since cli's other complaints may only come from taking it for an operand.
fn read_options(words: [Str]) -> Options {
  claim if succeeds {
    last cli.parse<Options> returned parsed and identical(result, parsed)
  }

  bad_option = first_bad_option(words)
  options = cli.parse<Options>("whysum", words) catch e {
    if e.reason is :help { fail e }
    fail bad_option else e
  }

  if bad_option is some(refusal) { fail refusal }
  options
}

fn main() -> u8 {
  // A run that has a report, and exits with 0, has printed that report and nothing else.
  claim if result == 0 {
    every answer returned text { io.printed() == text.bytes }
  }

  // The arguments are fetched here and parsed as plain words. If cli fetched them itself, the
  // limits would allow only operands that are declared as files, and no FILE is (see `path_named`).
  arguments = Env.args()
  words = arguments.map(argument => argument[..])
  options = read_options(words) catch e { return cli.report(e) }
  text = answer(options, arguments) catch e {
    return io.report(2, "whysum: {system.unquoted_line(e.message)}")
  }

  io.with_stdout(add => add(text)) catch e { return io.report(3, "whysum: output was lost: {e}") }

  0
}
