// These tests run the real main on a simulated machine, and check how it takes its command line.
// The tests of its reports and refusals are in other files, which share the helpers here.
import system { FakeDisk, FakeEnv, FakeLog, FakeStdin, FakeStdout }
import server/scenarios { CommandResult, run_command, start_command, write_file }

// Starts a machine that has two files: the sum `tenths` and the dot product `dot`.
pub fn with_tool(scene: fn()) {
  files = [("tenths", "0.1\n0.2\n0.3\n"), ("dot", "0.1 0.1\n-0.1 0.1\n")]
  scenarios.run(main, autostart: false, files: files.map(x => (x.0, x.1.bytes)), scene)
}

// Writes a line for each word. A * stands between two factors.
pub fn write_terms(path: Str, words: Str) {
  write_file(path, words.words().map(word => "{word.replace("*", " ")}\n").join(""))
}

pub const caveat = "\nOn one run, a calculation that isn't replayed often matches by luck. Add runs of other lengths.\n"

test "a machine's own lanes and threads are replayed, however short the input" with scenarios {
  with_tool(() => {
    expect run_command("- 4 1 --lanes 8", input: "1e17\n3\n-1e17\n1\n").stdout
      .contains("lanes8-halves-masked")
    expect run_command("dot 0 1 --threads 4").stdout.contains("threads4-even-serial/sequential+fma")
  })
}

test "threads can be folded in halves, and narrowed lanes in pairs" with scenarios {
  with_tool(() => {
    input = "1e17\n0\n3\n0\n-1e17\n0\n1\n0\n"
    expect run_command("- 4 1 --threads 4 --lanes 2", input: input).stdout
      .contains("threads4-even-halves/sequential")
    expect run_command("- 4 1 --explain lanes8-pairs-narrow", input: input).exit_code == 0
  })
}

test "--help prints the usage" with scenarios {
  with_tool(() => { expect run_command("--help").stdout.contains("usage") })
}

test "a reader that goes away ends the tool with 141" with scenarios {
  with_tool(() => {
    process = start_command("tenths 1 2")
    process.close_output()
    expect process.wait_for_exit(1m) == 141
  })
}

test "a later run's results may start with a minus sign, and its file may be named like one"
    with scenarios {
  with_tool(() => {
    write_file("none", "1\n")
    expect run_command("tenths none 2 none -inf -nan --top 1 tenths -1e-5 -0x1p3").stdout
      .starts_with("3 runs of a sum")
  })
}

test "only the arguments in a FILE's place are opened, though every argument names a file"
    with Fs, Disk, FileInfo, FileControl = FakeDisk.new(),
      Env = FakeEnv.new(),
      Log = FakeLog.new(),
      Stdin = FakeStdin.new("1\n"),
      Stdout, Console = FakeStdout.new() {
  (command, files, exit_code) = each(
    ("f 1 2", "f", 0),
    ("- 1 2", "", 0),
    ("--top 3 --type f32 f --lanes 4 1 --threads=5 2 --explain backward", "f", 0),
    ("f 1 none --top 3 g -inf 2 - 4 5 --explain backward h nan 6", "f g h", 0),
    ("--top 3 -- 1 2 3 none 4 none 1 1 1", "1 none 1", 0),
    ("f g h", "", 2),
    ("f 1 2 g h i", "f", 2),
    ("f 1 2 g 3", "f", 2),
    ("f 1 2 --explain g", "f", 2),
    ("f 1 2 --top g", "", 2),
  )
  for word in command.words() {
    Env.arguments.push(word)
    Fs.files[word] = "1\n".bytes
  }

  expect main() == exit_code
  opened = Disk.open.calls.map(call => {
    :path(path) = call.args.at else panic("a folder was opened")
    path.display()
  })

  expect opened.join(" ") == files
  expect Fs.read never called
}
