// These tests run the real main, and read its report on several runs.
import server/scenarios { CommandResult, run_command, write_file }
import ./main { with_tool, write_terms }

test "the table counts each run's matches and those left, and warnings follow by run"
    with scenarios {
  with_tool(() => {
    arguments = "tenths 0.6 0.6000000000000001 - none 4 tenths 0x3fe3333333333334 none"
    expect run_command(arguments, input: "1e17\n3\n-1e17\n1\n").stdout.starts_with("""
      3 runs of a sum in f64, replayed under 38 schemes.

        run  terms  match A  left  match B  left  file
          1      3        3     3       35    35  tenths
          2      4        -     -        5     5  -
          3      3       35     0        -     -  tenths

      Run 1: A has only 1 of 17 significant digits. If printing cut it short, these aren't the machine's bits.
      Run 1: B has only 16 of 17 significant digits. If printing cut it short, these aren't the machine's bits.
      Run 2: B has only 1 of 17 significant digits. If printing cut it short, these aren't the machine's bits.

      """)
  })
}

test "counts have commas" with scenarios {
  with_tool(() => {
    write_file("zeros", "0\n".repeat(1001))
    expect run_command(
      "--threads 5 --threads 6 --threads 8 zeros 0x0p0 none zeros none 0x0p0"
    ).stdout
      .starts_with("""
        2 runs of a sum in f64, replayed under 1,400 schemes.

          run  terms  match A   left  match B   left  file
            1  1,001    1,400  1,400        -      -  zeros
            2  1,001        -      -    1,400  1,400  zeros

        """)
  })
}

test "three runs leave one scheme for each machine" with scenarios {
  with_tool(() => {
    write_terms(
      "one.txt",
      """
        7.5*-3.2 8.6*-1.7 3.6*0.4 -0.8*-8.0 0.7*-7.8 1.5*4.2 -6.6*-5.3 -4.1*3.0 -4.0*-6.7
        9.0*6.0 -7.6*-6.3 6.7*-2.2 -7.8*-1.2 7.9*1.5 -3.1*5.9 -6.1*8.0 3.7*-0.9 -2.0*2.4 1.4*2.5
        -5.4*6.7 -2.9*9.3
        """,
    )
    write_terms(
      "two.txt",
      """
        -2.2*-4.0 8.6*-2.3 2.1*-0.8 -2.4*-6.5 -2.8*8.7 6.1*4.0 -0.5*9.7 -2.1*-4.0 -3.9*5.1
        4.2*-6.9 7.6*3.3 -6.8*-7.6 -7.4*3.7 -0.5*-4.0 -3.4*-2.2 -7.6*-0.3 9.8*-4.4 6.2*-8.8
        -3.8*-6.2 -3.2*6.2 9.4*3.0 7.7*4.3 9.3*0.4 -5.6*8.3 -5.1*0.7 -7.6*-0.1 -9.5*1.6 -7.2*5.6
        0.2*-7.7 -9.7*-2.2 9.5*-9.4 -2.9*6.3 -0.2*-3.8 0.2*-6.2 6.9*-5.6
        """,
    )
    write_terms(
      "more/three.txt",
      """
        -7.4*-5.0 -1.1*-8.0 7.2*-6.0 6.8*-3.9 7.9*3.1 1.9*6.4 9.7*5.4 -7.3*-1.6 -6.9*-1.5
        -2.6*3.9 -7.3*2.3 2.6*5.4 1.0*-2.2 -5.5*6.1 8.8*-4.3 7.3*1.7 -8.8*1.1 0.4*-9.5 9.9*-1.7
        5.5*-7.2 7.3*5.9 4.7*-6.1 -4.4*-4.4 2.3*-3.4 6.8*-8.1 -1.9*6.5 7.6*1.9 -8.7*0.4
        -0.7*-2.4 -8.3*2.1 1.0*4.2 -1.2*-7.6 9.6*5.7 -7.3*7.4 -1.3*3.2 0.8*7.1 -1.8*-3.2
        -6.0*-9.2
        """,
    )
    arguments = "--top 2 one.txt 0xc01beb851eb85204 0xc01beb851eb851f3 two.txt 0xc06e3a8f5c28f5c4 "
      + "0xc06e3a8f5c28f5c4 more/three.txt 0xc03a9eb851eb8518 0xc03a9eb851eb8516"
    expect run_command(arguments) == CommandResult {
      exit_code: 0,
      stdout: """
        3 runs of a dot product in f64, replayed under 356 schemes.

          run  terms  match A  left  match B  left  file
            1     21       81    81        4     4  one.txt
            2     35      139    46      139     3  two.txt
            3     38       27     1       17     1  more/three.txt

        A, over 3 runs: 1 scheme matches bit for bit. One that wasn't tried might match too.
          lanes2-halves-scalar

          Replay of lanes2-halves-scalar on run 1 (the one match)
          It lost +1.249e-14 against the exact total: +7.772e-15 in 8 rounded additions, +4.714e-15 in products.

           lost most  by adding  to               which gave
          +7.105e-15  term 11    5 of terms 1-9   81.639999999999986
          +3.553e-15  term 15    7 of terms 1-13  72.70999999999998

        B, over 3 runs: 1 scheme matches bit for bit. One that wasn't tried might match too.
          lanes4-halves-scalar+fma

          Replay of lanes4-halves-scalar+fma on run 1 (the one match)
          It lost -2.613e-15 against the exact total: -2.613e-15 in 18 rounded additions.

           lost most  by adding        to               which gave
          -6.146e-15  term 11          2 of terms 3-7   84.299999999999997
          -5.329e-15  5 of terms 3-19  5 of terms 1-17  72.879999999999995

        """,
    }
  })
}

test "a machine's losses are shown on the first run that it has a result for" with scenarios {
  with_tool(() => {
    write_terms("long.txt", "6.2 -2.4 7.2 -2.3 7.8 -9.8 -9.9 -8.2 6.6 -9.7 -0.2 0.4")
    arguments = "--top 1 - none 4 long.txt -14.299999999999999 0xc02c999999999998"
    expect run_command(arguments, input: "1e17\n3\n-1e17\n1\n") == CommandResult {
      exit_code: 0,
      stdout: """
        2 runs of a sum in f64, replayed under 106 schemes.

          run  terms  match A  left  match B  left  file
            1      4        -     -        8     8  -
            2     12       21    21       12     6  long.txt

        Run 1: B has only 1 of 17 significant digits. If printing cut it short, these aren't the machine's bits.

        A, over 1 run: 21 schemes match bit for bit. Any of them could have given it, so none is the certain cause.
          sequential                                  pairwise-blocked
          lanes8-serial-scalar                        lanes8-serial-masked
          lanes8-pairs-scalar                         lanes16-serial-scalar
          lanes16-serial-masked                       lanes16-serial-narrow
          lanes16-pairs-scalar                        lanes16-pairs-narrow
          lanes16-halves-scalar                       threads8-floor-serial/sequential
          threads8-floor-pairs/sequential             threads12-even-serial/sequential
          threads12-even-serial/lanes2-halves-scalar  threads12-even-serial/lanes4-halves-scalar
          threads12-even-serial/lanes4-halves-narrow  threads12-even-serial/lanes8-halves-scalar
          threads12-even-serial/lanes8-halves-narrow  threads12-floor-serial/sequential
          threads12-ceil-serial/sequential

          Replay of sequential on run 2 (the first match, only as an example)
          It lost -6.106e-16 against the exact total: -6.106e-16 in 5 rounded additions.

           lost most  by adding  to         which gave
          +8.882e-16  term 4     terms 1-3  8.6999999999999993

        B, over 2 runs: 6 schemes match bit for bit. Any of them could have given it, so none is the certain cause.
          lanes4-halves-scalar  lanes4-halves-masked   lanes4-halves-narrow  lanes8-halves-masked
          lanes8-halves-narrow  lanes16-halves-masked

          Replay of lanes4-halves-scalar on run 1 (the first match, only as an example)
          It lost 0 against the exact total: 0 in 0 rounded additions.

        """,
    }
  })
}

test "two machines with the same results still get a verdict each" with scenarios {
  with_tool(() => {
    output = run_command("tenths 0.6 0.6 tenths 0.6 0.6").stdout
    expect output.contains("\nA, over 2 runs: 3 schemes match")
    expect output.contains("\nB, over 2 runs: 3 schemes match")
  })
}

test "if no scheme matches every run, the five closest are named" with scenarios {
  with_tool(() => {
    write_terms("r1", "-7.6 -4.8 8.1 -7.8 -6.1 7.1 -2.5")
    write_terms("r2", "7.0 5.1 -3.0 -6.7 9.5 -8.6 -2.1 -3.9 -3.5")
    write_terms("r3", "7.7 9.2 5.1 1.8 1.3 -1.8 2.8 8.7 8.1 5.4")
    write_terms("r4", "7.4 6.9 7.5 -4.4 -3.6 -9.0 7.0 -9.2")
    arguments =
      "--type f32 r1 0xc159999a none r2 0xc0c66667 none r3 0x42413333 none r4 " + "0x40266668 none"
    expect run_command(arguments) == CommandResult {
      exit_code: 0,
      stdout: """
        4 runs of a sum in f32, replayed under 104 schemes.

          run  terms  match A  left  match B  left  file
            1      7       12    12        -     -  r1
            2      9       13     3        -     -  r2
            3     10       50     3        -     -  r3
            4      8        4     0        -     -  r4

        A, over 4 runs: no scheme matches every run.
        Check the inputs, and try the machine's own --lanes and --threads.

          closest, but not a match  agrees in  first miss
          lanes4-serial-masked      3 of 4     run 1
          lanes4-halves-masked      3 of 4     run 4
          lanes8-halves-masked      3 of 4     run 4
          lanes16-halves-masked     3 of 4     run 4
          backward                  2 of 4     run 2

        B: no results.

        """,
    }
  })
}

test "the closest are counted over a machine's own runs, and a miss has its run's number"
    with scenarios {
  with_tool(() => {
    arguments = "dot none 0x0p0 dot -8.3266726846886737e-19 none - nan none"
    expect run_command(arguments, input: "1 2").stdout.contains("""

      A, over 2 runs: no scheme matches every run.
      Check the inputs, and try the machine's own --lanes and --threads.

        closest, but not a match  agrees in  first miss
        backward+fma              1 of 2     run 3

      B, over 1 run:
      """)
  })
}

test "different results for the same inputs have no fixed order" with scenarios {
  with_tool(() => {
    write_terms("reversed", "0.3 0.2 0.1")
    write_file("y", "# again\n0x3fb999999999999a\n2e-1\n0x1.3333333333333p-2\n")
    arguments = "--lanes 2 --threads 3 --top 0 tenths 0x3fe3333333333334 0x3fe3333333333334 "
      + "reversed 0x3fe3333333333333 0x3fe3333333333333 "
      + "tenths 0x3fe3333333333334 0x3fe3333333333334 y 0x3fe3333333333334 0x3fe3333333333333"
    expect run_command(arguments) == CommandResult {
      exit_code: 0,
      stdout: """
        4 runs of a sum in f64, replayed under 21 schemes.

          run  terms  match A  left  match B  left  file
            1      3       19    19       19    19  tenths
            2      3       11    11       11    11  reversed
            3      3       19    11       19    11  tenths
            4      3       19    11        2     0  y

        A, over 4 runs: 11 schemes match bit for bit. Any of them could have given it, so none is the certain cause.
          sequential                                 pairwise-bottomup
          pairwise-blocked                           lanes2-halves-scalar
          threads3-even-serial/sequential            threads3-even-serial/backward
          threads3-even-serial/pairwise-topdown      threads3-even-serial/pairwise-bottomup
          threads3-even-serial/pairwise-blocked      threads3-even-serial/lanes2-halves-scalar
          threads3-even-serial/lanes2-halves-masked

          Replay of sequential on run 1 (the first match, only as an example)
          It lost -8.327e-17 against the exact total: -8.327e-17 in 2 rounded additions.

        B, over 4 runs: no scheme matches every run.
        Runs 1 and 4 have the same inputs and different results, so no fixed order explains them.
        Threads that add their totals as they finish can do that.

          closest, but not a match         agrees in  first miss
          sequential                       3 of 4     run 4
          pairwise-bottomup                3 of 4     run 4
          pairwise-blocked                 3 of 4     run 4
          lanes2-halves-scalar             3 of 4     run 4
          threads3-even-serial/sequential  3 of 4     run 4

        """,
    }
  })
}

test "an infinity matches, two NaNs don't differ, and --explain comes last" with scenarios {
  with_tool(() => {
    write_terms("big", "3e38 3e38 -3e38 -3e38")
    arguments = "--type f32 --explain lanes2-halves-scalar big inf nan big inf 0xffc00000"
    expect run_command(arguments) == CommandResult {
      exit_code: 0,
      stdout: """
        2 runs of a sum in f32, replayed under 28 schemes.

          run  terms  match A  left  match B  left  file
            1      4       10    10        0     0  big
            2      4       10    10        0     0  big

        A, over 2 runs: 10 schemes match bit for bit. Any of them could have given it, so none is the certain cause.
          sequential                                 pairwise-blocked
          lanes4-serial-scalar                       lanes4-serial-masked
          threads3-even-serial/sequential            threads3-even-serial/lanes4-halves-scalar
          threads3-even-serial/lanes4-halves-narrow  threads4-even-serial/sequential
          threads4-even-serial/lanes4-halves-scalar  threads4-even-serial/lanes4-halves-narrow

          Replay of sequential on run 1 (the first match, only as an example)
          It first overflowed in adding term 2 to term 1, so its errors have no total.

        B, over 2 runs: no scheme matches every run.
        Check the inputs, and try the machine's own --lanes and --threads.

          Replay of lanes2-halves-scalar on run 1 (as asked, which gives 0)
          It matches neither A nor B.
          It lost 0 against the exact total: 0 in 0 rounded additions.

        """,
    }
  })
}
