// These tests run the real main on command lines and inputs that it refuses.
import server/scenarios { CommandResult, run_command, write_file }
import ./main { with_tool }

fn refusal(message: Str) -> CommandResult {
  CommandResult { exit_code: 2, stderr: "whysum: {message}\n" }
}

// The tests below are of bad inputs and results.

test "bad input is refused, with its place" with scenarios {
  with_tool(() => {
    expect run_command("x 1 2") == refusal("\"x\": no such file or folder")
    expect run_command("- 1 2", input: "# nothing\n") == refusal("the input has no numbers")
    expect run_command("- 1 2", input: "1\n\n1,5\n") == refusal("line 3: \"1,5\" isn't a number")
    expect run_command("- 1 1", input: "# x y\n1 2\n\n3\n")
      == refusal("line 4: every line needs as many numbers as the first")
    expect run_command("tenths 1 two") == refusal("result B: \"two\" isn't a number")
    expect run_command("tenths 0.6000000000000001 0.6 --type f32")
      == refusal("result A: \"0.6000000000000001\" isn't a value of the type, so check --type")
    expect run_command("--type f32 - 0.3 0.30000000000000004", input: "0.1\n0.2\n")
      == refusal("result B: \"0.30000000000000004\" isn't a value of the type, so check --type")
    expect run_command(each("tenths 1", "tenths 1 2 --lanes 1", "tenths 1 2 --type f16")).exit_code
      == 2
  })
}

test "an infinity or a NaN in Windows' older spelling is refused, with its line" with scenarios {
  with_tool(() => {
    expect run_command("- inf inf", input: "0.5\n1.#INF\n2\n")
      == refusal("line 2: \"1.#INF\" isn't a number")

    write_file("good", "0.5 2 #fine\n")
    write_file("bad", "# x y\n0.5 2\n3 1.#QNAN\n")
    expect run_command("good 1 1 bad nan nan")
      == refusal("run 2: line 3: \"1.#QNAN\" isn't a number")
  })
}

test "a single run still needs both results" with scenarios {
  with_tool(() => {
    expect run_command("tenths none 1") == refusal("result A: \"none\" isn't a number")
  })
}

test "the first bad run is named" with scenarios {
  with_tool(() => {
    write_file("blank", "# nothing\n")
    write_file("comma", "1\n1,5\n")
    (bad, message) = each(
      ("tenths none none", "A and B can't both be none"),
      ("dot 1 2", "it's a dot product, but the first run is a sum"),
      ("- 1 2", "standard input can only be named once"),
      ("x 1 2", "\"x\": no such file or folder"),
      ("'' 1 2", "FILE: the path is empty (see --help)"),
      ("blank 1 2", "the input has no numbers"),
      ("comma 1 2", "line 2: \"1,5\" isn't a number"),
      ("tenths None 2", "result A: \"None\" isn't a number"),
      (
        "tenths none 0.10000000000000000001",
        "result B: \"0.10000000000000000001\" isn't a value of the type, so check --type",
      ),
    )
    expect run_command("- 1 2 {bad}", input: "1") == refusal("run 2: {message}")
    expect run_command("- 1 2 tenths 1 none {bad} tenths one two tenths", input: "1")
      == refusal("run 3: {message}")
  })
}

test "run 1 is refused like any other, and so is an incomplete triple" with scenarios {
  with_tool(() => {
    expect run_command("tenths none none x 1 2") == refusal("run 1: A and B can't both be none")
    expect run_command("'' 1 2 x 1 2") == refusal("run 1: FILE: the path is empty (see --help)")
    expect run_command("dot 1 2 tenths 1 2")
      == refusal("run 2: it's a sum, but the first run is a dot product")
    expect run_command(each("tenths 1 2 tenths", "tenths 1 2 tenths 1"))
      == refusal("run 2: needs all of FILE A B")
  })
}

// The tests below are of bad options.

test "a count far beyond the input is refused, and not skipped" with scenarios {
  with_tool(() => {
    option = each("--lanes", "--threads")
    expect run_command("tenths 1 2 {option} 1024").exit_code == 0
    for count in [1025, Int.max_value()] {
      expect run_command("tenths 1 2 {option} 4 {option} {count}")
        == refusal("{option}: can't be more than 1024 for this input")
    }

    expect run_command("- 3 3 {option} 1025", input: "1\n2\n")
      == refusal("{option}: can't be more than 1024 for this input")
    expect run_command("- 1 2 {option} 1201", input: "1\n".repeat(600))
      == refusal("{option}: can't be more than 1200 for this input")
  })
}

test "a count is refused by the longest run" with scenarios {
  with_tool(() => {
    write_file("long", "1\n".repeat(600))
    option = each("--lanes", "--threads")
    runs = "tenths 1 2 long 1 2 tenths 1 2"
    expect run_command("{runs} {option} 1200").exit_code == 0
    expect run_command("{runs} {option} 1201")
      == refusal("{option}: can't be more than 1200 for this input")
  })
}

test "--explain refuses a scheme that wasn't tried" with scenarios {
  with_tool(() => {
    write_file("long", "1\n".repeat(20))
    (runs, name) = each(
      ("tenths 1 2", "sequential+fma"),
      ("tenths 1 2 --threads 3", "threads3-floor-serial/sequential"),  // It's the same as even.
      ("tenths none 0.6 long 20 20", "lanes64-serial-scalar"),
    )
    expect run_command("{runs} --explain {name}")
      == refusal("--explain: \"{name}\" isn't one of the schemes that were tried")
  })
}

test "a mistyped option after the results isn't taken for another run" with scenarios {
  with_tool(() => {
    expect run_command("tenths 1 2 --tpye f32")
      == refusal("unknown option --tpye. Did you mean --type? (see --help)")
  })
}

test "what has two dashes and isn't an option is refused anywhere, just as when it's first"
    with scenarios {
  with_tool(() => {
    word =
      each("--tpye", "--tpye=f32", "--thread", "--TOP", "--1", "--inf", "---", "--=", "--help=x")
    first = run_command("{word} tenths 1 2")
    expect first.exit_code == 2 and first.stderr.ends_with("(see --help)\n")

    // It's put at the end, and in place of each comma. All but the first two have another mistake.
    for command in [
      ",tenths,1,2",
      ",--top 1,tenths,-inf,none,--lanes=4,tenths,1,2,--explain backward",
      ",missing,one,2,tenths",
      ",tenths,1,2,--top x",
      ",tenths",
    ] {
      parts = command.split(',').list()
      for at in 1..=parts.size {
        expect run_command("{parts[..at].join(" ")} {word} {parts[at..].join(" ")}") == first
      }
    }
  })
}

test "an option's value, an operand after -- and a word with one dash aren't unknown options"
    with scenarios {
  with_tool(() => {
    write_file("--tpye", "1\n")
    write_file("-x", "1\n")
    for command in [
      "tenths 1 2 -- --tpye 1 2",
      "-- --tpye 1 2 --tpye 1 2",
      "tenths 1 2 -x -inf 2",
    ] {
      expect run_command(command).stdout.starts_with("2 runs of a sum")
    }

    expect run_command("tenths -- 1 --2") == refusal("result B: \"--2\" isn't a number")
    expect run_command("tenths 1 2 -tpye f32") == refusal("run 2: needs all of FILE A B")
    expect run_command("tenths 1 2 --explain=--tpye")
      == refusal("--explain: \"--tpye\" isn't one of the schemes that were tried")
    expect run_command("tenths 1 2 --explain --tpye").stderr
      .starts_with("whysum: --explain needs a value")
  })
}

test "the first unknown option is the one that's named, unless help was asked for" with scenarios {
  with_tool(() => {
    expect run_command("tenths 1 2 --first --second")
      == refusal("unknown option --first (see --help)")
    expect run_command(each("tenths 1 2 --tpye --help", "--tpye -h")) == run_command("--help")
  })
}
