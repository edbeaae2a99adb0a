// These tests run the real main on numbers that printing may have cut short.
import server/scenarios { CommandResult, run_command, write_file }
import ./main { with_tool, write_terms }

// The tests below are of the warnings.

test "a result that was cut down to zero, or padded with zeros, gets a warning" with scenarios {
  with_tool(() => {
    // C's %f prints the fused result, 8.3e-19, like this.
    expect run_command("dot 0.000000 0x0p0").stdout.contains("\nA has only 0 of 17 ")

    // A printer that stops at 15 digits, as spreadsheets do, pads 0.60000000000000009 like this.
    expect run_command("tenths 0x0p0 0.60000000000000000").stdout.contains("\nB has only 1 of 17 ")
  })
}

test "the inputs get a warning just when the longest has 6 to 16 digits" with scenarios {
  with_tool(() => {
    for count in 1..=20 {
      output = run_command("- 1 1", input: "0.{"3".repeat(count)}\n0.5\n").stdout
      expect output.contains("The inputs have at most {count} of 17 ") == (6 <= count <= 16)
    }
  })
}

test "inputs that were printed with %.15g get a warning, ahead of a result's" with scenarios {
  with_tool(() => {
    write_terms(
      "in",
      """
        -2 -0.5 0 0.25 0.4 0.5 -0.428571428571429 -0.25 -0.111111111111111 0 0.0909090909090909
        0.166666666666667 0.230769230769231 -0.214285714285714
        """,
    )
    expect run_command("--top 0 in 0xbffdd997c808236a -1.86562326562327") == CommandResult {
      exit_code: 0,
      stdout: """
        A sum of 14 terms in f64, replayed under 110 schemes.

                       value                   bits                exact total - value
          A            -1.8656232656232654     0xbffdd997c808236a  +3.469e-16
          B            -1.8656232656232701     0xbffdd997c808237f  +5.01e-15
          exact total  -1.8656232656232650674

        A and B are 21 ulps apart.
        The inputs have at most 15 of 17 significant digits. If printing cut them short, a match is only luck.
        B has only 15 of 17 significant digits. If printing cut it short, these aren't the machine's bits.

        A: 4 schemes match bit for bit. Any of them could have given it, so none is the certain cause.
          lanes8-serial-masked  lanes8-pairs-masked  lanes8-halves-masked  lanes16-halves-masked

          Replay of lanes8-serial-masked (the first match, only as an example)
          It lost +3.469e-16 against the exact total: +3.469e-16 in 6 rounded additions.

        B: no scheme matches. Check that the inputs are exactly the machine's, and try its own
        --lanes and --threads. Threads that add their totals as they finish aren't replayed.

          Replay of sequential (not a match, but the nearest: -1.8656232656232656)
          It lost +5.69e-16 against the exact total: +5.69e-16 in 8 rounded additions.

        On one run, a calculation that isn't replayed often matches by luck. Add runs of other lengths.

        """,
    }
  })
}

test "each run's inputs get their own warning" with scenarios {
  with_tool(() => {
    write_file("five", "0.33333\n-1.2345000e+03\n0x1.555556p-2\n")
    write_file("six", "0.000333333 # cut\n1.5\t# typed\n")
    write_file("eight", "0.33333334\n2.5e-10\n")
    write_file("nine", "0.333333343\n0.142857\n")
    arguments = "--type f32 --top 0 five 0xc49a3aaa none six 0x3fc00aec 1.50033 eight 0x3eaaaaab "
      + "none nine 0x3ef3cf38 none"
    expect run_command(arguments) == CommandResult {
      exit_code: 0,
      stdout: """
        4 runs of a sum in f32, replayed under 24 schemes.

          run  terms  match A  left  match B  left  file
            1      3       22    22        -     -  five
            2      2       24    22        0     0  six
            3      2       24    22        -     -  eight
            4      2       24    22        -     -  nine

        Run 2: The inputs have at most 6 of 9 significant digits. If printing cut them short, a match is only luck.
        Run 2: B has only 6 of 9 significant digits. If printing cut it short, these aren't the machine's bits.
        Run 3: The inputs have at most 8 of 9 significant digits. If printing cut them short, a match is only luck.

        A, over 4 runs: 22 schemes match bit for bit. Any of them could have given it, so none is the certain cause.
          sequential                                 backward
          pairwise-topdown                           pairwise-bottomup
          pairwise-blocked                           lanes2-halves-scalar
          lanes4-serial-scalar                       lanes4-serial-masked
          lanes4-pairs-scalar                        lanes4-pairs-masked
          lanes4-halves-scalar                       lanes4-halves-narrow
          threads2-even-serial/sequential            threads2-even-serial/lanes4-halves-scalar
          threads2-even-serial/lanes4-halves-narrow  threads2-floor-serial/sequential
          threads2-ceil-serial/sequential            threads3-even-serial/sequential
          threads3-even-serial/lanes4-halves-scalar  threads3-even-serial/lanes4-halves-narrow
          threads3-floor-serial/sequential           threads3-ceil-serial/sequential

          Replay of sequential on run 1 (the first match, only as an example)
          It lost -8.47e-05 against the exact total: -8.47e-05 in 2 rounded additions.

        B, over 1 run: no scheme matches every run.
        Check the inputs, and try the machine's own --lanes and --threads.

        """,
    }
  })
}

// The tests below are of which short results are called different.

test "one result that's printed two ways isn't blamed on threads" with scenarios {
  with_tool(() => {
    expect run_command("tenths 0.60000000000000009 none tenths 0.6 none").stdout
      .contains("\nA, over 2 runs: no scheme matches every run.\nCheck the inputs, ")
  })
}

test "the pair that's named is the first that printing can't explain" with scenarios {
  with_tool(() => {
    arguments = "tenths 0.60000000000000009 0.6 tenths 0.6 0.6000000000000001 "
      + "tenths 0.60000000000000020 0.000000"
    expect run_command(arguments) == CommandResult {
      exit_code: 0,
      stdout: """
        3 runs of a sum in f64, replayed under 24 schemes.

          run  terms  match A  left  match B  left  file
            1      3       21    21        3     3  tenths
            2      3        3     0       21     0  tenths
            3      3        0     0        0     0  tenths

        Run 1: B has only 1 of 17 significant digits. If printing cut it short, these aren't the machine's bits.
        Run 2: A has only 1 of 17 significant digits. If printing cut it short, these aren't the machine's bits.
        Run 2: B has only 16 of 17 significant digits. If printing cut it short, these aren't the machine's bits.
        Run 3: B has only 0 of 17 significant digits. If printing cut it short, these aren't the machine's bits.

        A, over 3 runs: no scheme matches every run.
        Runs 1 and 3 have the same inputs and different results, so no fixed order explains them.
        Threads that add their totals as they finish can do that.

          closest, but not a match  agrees in  first miss
          sequential                1 of 3     run 2
          backward                  1 of 3     run 1
          pairwise-topdown          1 of 3     run 1
          pairwise-bottomup         1 of 3     run 2
          pairwise-blocked          1 of 3     run 2

        B, over 3 runs: no scheme matches every run.
        Check the inputs, and try the machine's own --lanes and --threads.

          closest, but not a match  agrees in  first miss
          sequential                1 of 3     run 1
          backward                  1 of 3     run 2
          pairwise-topdown          1 of 3     run 2
          pairwise-bottomup         1 of 3     run 1
          pairwise-blocked          1 of 3     run 1

        """,
    }
  })
}

test "a short result still differs from one that's a unit of its last digit away" with scenarios {
  with_tool(() => {
    arguments = "tenths 0.6000000000000001 0x3fe3333333333334 tenths 0.59999999999999998 5"
    expect run_command(arguments) == CommandResult {
      exit_code: 0,
      stdout: """
        2 runs of a sum in f64, replayed under 24 schemes.

          run  terms  match A  left  match B  left  file
            1      3       21    21       21    21  tenths
            2      3        3     0        0     0  tenths

        Run 1: A has only 16 of 17 significant digits. If printing cut it short, these aren't the machine's bits.
        Run 2: B has only 1 of 17 significant digits. If printing cut it short, these aren't the machine's bits.

        A, over 2 runs: no scheme matches every run.
        Runs 1 and 2 have the same inputs and different results, so no fixed order explains them.
        Threads that add their totals as they finish can do that.

          closest, but not a match  agrees in  first miss
          sequential                1 of 2     run 2
          backward                  1 of 2     run 1
          pairwise-topdown          1 of 2     run 1
          pairwise-bottomup         1 of 2     run 2
          pairwise-blocked          1 of 2     run 2

        B, over 2 runs: no scheme matches every run.
        Runs 1 and 2 have the same inputs and different results, so no fixed order explains them.
        Threads that add their totals as they finish can do that.

          closest, but not a match  agrees in  first miss
          sequential                1 of 2     run 2
          pairwise-bottomup         1 of 2     run 2
          pairwise-blocked          1 of 2     run 2
          lanes2-halves-scalar      1 of 2     run 2
          lanes2-halves-masked      1 of 2     run 2

        """,
    }
  })
}

test "zeros at a result's end count if they're its float's own, and 0.6 and 0.7 don't differ"
    with scenarios {
  with_tool(() => {
    write_file("--in", "1234567890123000\n456\n")
    arguments = "--top 0 -- --in 1234567890123456 0.6 --in 1234567890123460 0.7"
    expect run_command(arguments) == CommandResult {
      exit_code: 0,
      stdout: """
        2 runs of a sum in f64, replayed under 9 schemes.

          run  terms  match A  left  match B  left  file
            1      2        9     9        0     0  --in
            2      2        0     0        0     0  --in

        Run 1: The inputs have at most 13 of 17 significant digits. If printing cut them short, a match is only luck.
        Run 1: A has only 16 of 17 significant digits. If printing cut it short, these aren't the machine's bits.
        Run 1: B has only 1 of 17 significant digits. If printing cut it short, these aren't the machine's bits.
        Run 2: The inputs have at most 13 of 17 significant digits. If printing cut them short, a match is only luck.
        Run 2: A has only 16 of 17 significant digits. If printing cut it short, these aren't the machine's bits.
        Run 2: B has only 1 of 17 significant digits. If printing cut it short, these aren't the machine's bits.

        A, over 2 runs: no scheme matches every run.
        Runs 1 and 2 have the same inputs and different results, so no fixed order explains them.
        Threads that add their totals as they finish can do that.

          closest, but not a match  agrees in  first miss
          sequential                1 of 2     run 2
          backward                  1 of 2     run 2
          pairwise-topdown          1 of 2     run 2
          pairwise-bottomup         1 of 2     run 2
          pairwise-blocked          1 of 2     run 2

        B, over 2 runs: no scheme matches every run.
        Check the inputs, and try the machine's own --lanes and --threads.

        """,
    }
  })
}
