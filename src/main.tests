// These tests run the real main on a simulated machine.
import system { FakeDisk, FakeEnv, FakeLog, FakeStdin, FakeStdout }
import server/scenarios { CommandResult, run_command, start_command, write_file }

pub fn with_tool(scene: fn()) {
  files = [("tenths", "0.1\n0.2\n0.3\n"), ("dot", "0.1 0.1\n-0.1 0.1\n")]
  scenarios.run(main, autostart: false, files: files.map(x => (x.0, x.1.bytes)), scene)
}

// Writes a line for each word. A * stands between two factors.
pub fn write_terms(path: Str, words: Str) {
  write_file(path, words.words().map(word => "{word.replace("*", " ")}\n").join(""))
}

pub const caveat = "\nOn one run, a calculation that isn't replayed often matches by luck. Add runs of other lengths.\n"

test "a fused dot product is told from an unfused one" with scenarios {
  with_tool(() => {
    output = run_command("dot 0 8.3266726846886737e-19").stdout
    expect output.starts_with("A dot product of 2 terms in f64, replayed under 18 schemes.\n")
    expect output.contains(
      "\nB: 4 schemes match bit for bit. Any of them could have given it, so none is the certain "
        + "cause.\n  sequential+fma  pairwise-topdown+fma  pairwise-bottomup+fma  pairwise-blocked+fma\n"
    )
  })
}

test "a whole report, which has no words but these about a cause" with scenarios {
  with_tool(() => {
    input = "1e8 1.1\n0.3 0.7\n-1e8 1.1\n0.1 0.9\n"
    result = run_command("- 0.2999999995 0.29999999946286610 --top 2", input: input)
    expect result == CommandResult {
      exit_code: 0,
      stdout: """
        A dot product of 4 terms in f64, replayed under 64 schemes.

                       value                    bits                exact total - value
          A            0.2999999995             0x3fd3333332a9c2d4  +5e-10
          B            0.2999999994628661       0x3fd33333329f8dc3  +5.371e-10
          exact total  0.299999999999999986122

        A and B are 668,945 ulps apart.
        A has only 10 of 17 significant digits. If printing cut it short, these aren't the machine's bits.

        A: no scheme matches. Check that the inputs are exactly the machine's, and try its own
        --lanes and --threads. Threads that add their totals as they finish aren't replayed.

          Replay of sequential+fma (not a match, but the nearest: 0.2999999994628661)
          It lost +5.371e-10 against the exact total: +5.371e-10 in 3 rounded additions.

           lost most  by adding  to      which gave
          +6.557e-09  term 2     term 1  110000000.21000001
          -6.019e-09  term 1     zero    110000000.00000001

        B: 2 schemes match bit for bit. Any of them could have given it, so none is the certain cause.
          sequential+fma  pairwise-blocked+fma

          Replay of sequential+fma (the first match, only as an example)
          It lost +5.371e-10 against the exact total: +5.371e-10 in 3 rounded additions.

           lost most  by adding  to      which gave
          +6.557e-09  term 2     term 1  110000000.21000001
          -6.019e-09  term 1     zero    110000000.00000001

        On one run, a calculation that isn't replayed often matches by luck. Add runs of other lengths.

        """,
    }
  })
}

test "a lone match isn't called the cause, and a near miss isn't a match" with scenarios {
  with_tool(() => {
    output = run_command("dot -8.3266726846886737e-19 -0xf.5c28f5c28f5c8p-64").stdout
    expect output.contains(
      "\nA: 1 scheme matches bit for bit. One that wasn't tried might match too.\n  backward+fma\n"
    )
    expect output.contains("A and B are 1 ulp apart.")
      and output.contains("\nB: no scheme matches.")
  })
}

test "results that start with a minus sign, overflowed, or differ only in sign" with scenarios {
  with_tool(() => {
    expect run_command("tenths -inf -1e-5").stdout.contains("A and B differ by an infinity.")
    expect run_command("tenths -0 0").stdout.contains("A and B differ only in the sign of zero.")
    expect run_command("tenths -nan 0").stdout.contains("A: no scheme matches, since a NaN's")
    expect run_command("tenths -0x1p-1074 0x1p-1074").stdout.contains("are 2 ulps apart")
  })
}

test "a machine's own lanes and threads are replayed, however short the input" with scenarios {
  with_tool(() => {
    expect run_command("- 4 1 --lanes 8", input: "1e17\n3\n-1e17\n1\n").stdout
      .contains("lanes8-halves-masked")
    expect run_command("dot 0 1 --threads 4").stdout.contains("threads4-even-serial/sequential+fma")
  })
}

test "threads can be folded in halves, and narrowed lanes in pairs" with scenarios {
  with_tool(() => {
    input = "1e17\n0\n3\n0\n-1e17\n0\n1\n0\n"
    expect run_command("- 4 1 --threads 4 --lanes 2", input: input).stdout
      .contains("threads4-even-halves/sequential")
    expect run_command("- 4 1 --explain lanes8-pairs-narrow", input: input).exit_code == 0
  })
}

test "--help prints the usage" with scenarios {
  with_tool(() => { expect run_command("--help").stdout.contains("usage") })
}

test "a reader that goes away ends the tool with 141" with scenarios {
  with_tool(() => {
    process = start_command("tenths 1 2")
    process.close_output()
    expect process.wait_for_exit(1m) == 141
  })
}

test "a later run's results may start with a minus sign, and its file may be named like one"
    with scenarios {
  with_tool(() => {
    write_file("none", "1\n")
    expect run_command("tenths none 2 none -inf -nan --top 1 tenths -1e-5 -0x1p3").stdout
      .starts_with("3 runs of a sum")
  })
}

test "only the arguments in a FILE's place are opened, though every argument names a file"
    with Fs, Disk, FileInfo, FileControl = FakeDisk.new(),
      Env = FakeEnv.new(),
      Log = FakeLog.new(),
      Stdin = FakeStdin.new("1\n"),
      Stdout, Console = FakeStdout.new() {
  (command, files, exit_code) = each(
    ("f 1 2", "f", 0),
    ("- 1 2", "", 0),
    ("--top 3 --type f32 f --lanes 4 1 --threads=5 2 --explain backward", "f", 0),
    ("f 1 none --top 3 g -inf 2 - 4 5 --explain backward h nan 6", "f g h", 0),
    ("--top 3 -- 1 2 3 none 4 none 1 1 1", "1 none 1", 0),
    ("f g h", "", 2),
    ("f 1 2 g h i", "f", 2),
    ("f 1 2 g 3", "f", 2),
    ("f 1 2 --explain g", "f", 2),
    ("f 1 2 --top g", "", 2),
  )
  for word in command.words() {
    Env.arguments.push(word)
    Fs.files[word] = "1\n".bytes
  }

  expect main() == exit_code
  opened = Disk.open.calls.map(call => {
    :path(path) = call.args.at else panic("a folder was opened")
    path.display()
  })

  expect opened.join(" ") == files
  expect Fs.read never called
}

// The tests below are of the caveat about luck.

test "a plain loop that GCC partly fused matches by luck, and gets the caveat" with scenarios {
  with_tool(() => {
    var input = ""
    for line in 1..=61 { input.add("{line % 7 - 3}.1 0.{line}\n") }
    expect run_command("- -0.71599999999999897 -0.71599999999999897", input: input)
      == CommandResult {
        exit_code: 0,
        stdout: """
          A dot product of 61 terms in f64, replayed under 388 schemes.

                         value                     bits                exact total - value
            A            -0.71599999999999897      0xbfe6e978d4fdf3ad  -6.945e-16
            B            -0.71599999999999897      0xbfe6e978d4fdf3ad  -6.945e-16
            exact total  -0.715999999999999665101

          A and B have the same bits.

          A and B: 2 schemes match bit for bit. Any of them could have given it, so none is the certain cause.
            lanes8-halves-masked  threads3-even-serial/lanes8-halves-scalar+fma

            Replay of lanes8-halves-masked (the first match, only as an example)
            It lost -6.945e-16 against the exact total: -7.147e-16 in 28 rounded additions, +2.021e-17 in products.

             lost most  by adding  to               which gave
             -2.22e-16  term 39    4 of terms 7-31  -2.2779999999999996
             -2.22e-16  term 54    6 of terms 6-46  2.3120000000000003
            -1.388e-16  term 31    3 of terms 7-23  -2.7069999999999999
             +1.11e-16  term 14    term 6           1.4259999999999997
             -1.11e-16  term 20    2 of terms 4-12  1.3120000000000003

          On one run, a calculation that isn't replayed often matches by luck. Add runs of other lengths.

          """,
      }
  })
}

test "the caveat about luck is only for a single run in which either result is matched"
    with scenarios {
  with_tool(() => {
    for results in ["0.6 5", "5 0.6", "nan 0.6", "0.6 0.6000000000000001 --explain backward"] {
      output = run_command("tenths {results}").stdout
      expect output.ends_with(caveat) and output.count("by luck") == 1
    }

    for results in ["5 6", "5 5 --explain backward", "nan nan", "0.6 0.6 tenths 0.6 none"] {
      output = run_command("tenths {results}").stdout
      expect output.contains("Replay of") and not output.contains("by luck")
    }
  })
}
