// These tests run the real main, and read its report on a single run.
import server/scenarios { CommandResult, run_command, write_file }
import ./main { caveat, with_tool }

test "a whole report, which has no words but these about a cause" with scenarios {
  with_tool(() => {
    input = "1e8 1.1\n0.3 0.7\n-1e8 1.1\n0.1 0.9\n"
    result = run_command("- 0.2999999995 0.29999999946286610 --top 2", input: input)
    expect result == CommandResult {
      exit_code: 0,
      stdout: """
        A dot product of 4 terms in f64, replayed under 64 schemes.

                       value                    bits                exact total - value
          A            0.2999999995             0x3fd3333332a9c2d4  +5e-10
          B            0.2999999994628661       0x3fd33333329f8dc3  +5.371e-10
          exact total  0.299999999999999986122

        A and B are 668,945 ulps apart.
        A has only 10 of 17 significant digits. If printing cut it short, these aren't the machine's bits.

        A: no scheme matches. Check that the inputs are exactly the machine's, and try its own
        --lanes and --threads. Threads that add their totals as they finish aren't replayed.

          Replay of sequential+fma (not a match, but the nearest: 0.2999999994628661)
          It lost +5.371e-10 against the exact total: +5.371e-10 in 3 rounded additions.

           lost most  by adding  to      which gave
          +6.557e-09  term 2     term 1  110000000.21000001
          -6.019e-09  term 1     zero    110000000.00000001

        B: 2 schemes match bit for bit. Any of them could have given it, so none is the certain cause.
          sequential+fma  pairwise-blocked+fma

          Replay of sequential+fma (the first match, only as an example)
          It lost +5.371e-10 against the exact total: +5.371e-10 in 3 rounded additions.

           lost most  by adding  to      which gave
          +6.557e-09  term 2     term 1  110000000.21000001
          -6.019e-09  term 1     zero    110000000.00000001

        On one run, a calculation that isn't replayed often matches by luck. Add runs of other lengths.

        """,
    }
  })
}

test "a fused dot product is told from an unfused one" with scenarios {
  with_tool(() => {
    output = run_command("dot 0 8.3266726846886737e-19").stdout
    expect output.starts_with("A dot product of 2 terms in f64, replayed under 18 schemes.\n")
    expect output.contains(
      "\nB: 4 schemes match bit for bit. Any of them could have given it, so none is the certain "
        + "cause.\n  sequential+fma  pairwise-topdown+fma  pairwise-bottomup+fma  pairwise-blocked+fma\n"
    )
  })
}

test "a lone match isn't called the cause, and a near miss isn't a match" with scenarios {
  with_tool(() => {
    output = run_command("dot -8.3266726846886737e-19 -0xf.5c28f5c28f5c8p-64").stdout
    expect output.contains(
      "\nA: 1 scheme matches bit for bit. One that wasn't tried might match too.\n  backward+fma\n"
    )
    expect output.contains("A and B are 1 ulp apart.")
      and output.contains("\nB: no scheme matches.")
  })
}

test "results that start with a minus sign, overflowed, or differ only in sign" with scenarios {
  with_tool(() => {
    expect run_command("tenths -inf -1e-5").stdout.contains("A and B differ by an infinity.")
    expect run_command("tenths -0 0").stdout.contains("A and B differ only in the sign of zero.")
    expect run_command("tenths -nan 0").stdout.contains("A: no scheme matches, since a NaN's")
    expect run_command("tenths -0x1p-1074 0x1p-1074").stdout.contains("are 2 ulps apart")
  })
}

test "a plain loop that GCC partly fused matches by luck, and gets the caveat" with scenarios {
  with_tool(() => {
    var input = ""
    for line in 1..=61 { input.add("{line % 7 - 3}.1 0.{line}\n") }
    expect run_command("- -0.71599999999999897 -0.71599999999999897", input: input)
      == CommandResult {
        exit_code: 0,
        stdout: """
          A dot product of 61 terms in f64, replayed under 388 schemes.

                         value                     bits                exact total - value
            A            -0.71599999999999897      0xbfe6e978d4fdf3ad  -6.945e-16
            B            -0.71599999999999897      0xbfe6e978d4fdf3ad  -6.945e-16
            exact total  -0.715999999999999665101

          A and B have the same bits.

          A and B: 2 schemes match bit for bit. Any of them could have given it, so none is the certain cause.
            lanes8-halves-masked  threads3-even-serial/lanes8-halves-scalar+fma

            Replay of lanes8-halves-masked (the first match, only as an example)
            It lost -6.945e-16 against the exact total: -7.147e-16 in 28 rounded additions, +2.021e-17 in products.

             lost most  by adding  to               which gave
             -2.22e-16  term 39    4 of terms 7-31  -2.2779999999999996
             -2.22e-16  term 54    6 of terms 6-46  2.3120000000000003
            -1.388e-16  term 31    3 of terms 7-23  -2.7069999999999999
             +1.11e-16  term 14    term 6           1.4259999999999997
             -1.11e-16  term 20    2 of terms 4-12  1.3120000000000003

          On one run, a calculation that isn't replayed often matches by luck. Add runs of other lengths.

          """,
      }
  })
}

test "the caveat about luck is only for a single run in which either result is matched"
    with scenarios {
  with_tool(() => {
    for results in ["0.6 5", "5 0.6", "nan 0.6", "0.6 0.6000000000000001 --explain backward"] {
      output = run_command("tenths {results}").stdout
      expect output.ends_with(caveat) and output.count("by luck") == 1
    }

    for results in ["5 6", "5 5 --explain backward", "nan nan", "0.6 0.6 tenths 0.6 none"] {
      output = run_command("tenths {results}").stdout
      expect output.contains("Replay of") and not output.contains("by luck")
    }
  })
}

test "a near miss and a NaN each get the nearest replay, and no caveat about luck" with scenarios {
  with_tool(() => {
    expect run_command("--top 1 tenths 0x3fe3333333333336 nan") == CommandResult {
      exit_code: 0,
      stdout: """
        A sum of 3 terms in f64, replayed under 24 schemes.

                       value                    bits                exact total - value
          A            0.60000000000000031      0x3fe3333333333336  -3.053e-16
          B            nan
          exact total  0.600000000000000005551

        A and B can't be compared, because of a NaN.

        A: no scheme matches. Check that the inputs are exactly the machine's, and try its own
        --lanes and --threads. Threads that add their totals as they finish aren't replayed.

          Replay of sequential (not a match, but the nearest: 0.60000000000000009)
          It lost -8.327e-17 against the exact total: -8.327e-17 in 2 rounded additions.

           lost most  by adding  to         which gave
          -5.551e-17  term 3     terms 1-2  0.60000000000000009

        B: no scheme matches, since a NaN's bits say nothing about the order of a sum.

          Replay of sequential (not a match, but the nearest: 0.60000000000000009)
          It lost -8.327e-17 against the exact total: -8.327e-17 in 2 rounded additions.

           lost most  by adding  to         which gave
          -5.551e-17  term 3     terms 1-2  0.60000000000000009

        """,
    }
  })
}

test "only the zero with the right sign is matched" with scenarios {
  with_tool(() => {
    write_file("in", "1.5\n-1.5\n")
    expect run_command("in -0x0p0 0") == CommandResult {
      exit_code: 0,
      stdout: """
        A sum of 2 terms in f64, replayed under 9 schemes.

                       value  bits                exact total - value
          A            -0     0x8000000000000000  0
          B            0      0x0000000000000000  0
          exact total  0

        A and B differ only in the sign of zero.
        B has only 0 of 17 significant digits. If printing cut it short, these aren't the machine's bits.

        A: no scheme matches. Check that the inputs are exactly the machine's, and try its own
        --lanes and --threads. Threads that add their totals as they finish aren't replayed.

          Replay of sequential (not a match, but the nearest: 0)
          It lost 0 against the exact total: 0 in 0 rounded additions.

        B: 9 schemes match bit for bit. Any of them could have given it, so none is the certain cause.
          sequential                                 backward
          pairwise-topdown                           pairwise-bottomup
          pairwise-blocked                           lanes2-halves-scalar
          lanes2-halves-masked                       threads2-even-serial/sequential
          threads2-even-serial/lanes2-halves-scalar

          Replay of sequential (the first match, only as an example)
          It lost 0 against the exact total: 0 in 0 rounded additions.

        On one run, a calculation that isn't replayed often matches by luck. Add runs of other lengths.

        """,
    }
  })
}

test "a product that overflows is matched unfused, and its finite total fused" with scenarios {
  with_tool(() => {
    write_file("in", "-0x1p127 1\n0x1p127 2\n")
    expect run_command("--type f32 --top 1 in inf 0x1p127") == CommandResult {
      exit_code: 0,
      stdout: """
        A dot product of 2 terms in f32, replayed under 16 schemes.

                       value               bits        exact total - value
          A            inf                 0x7f800000
          B            1.70141183e+38      0x7f000000  0
          exact total  1.701411834605e+38

        A and B differ by an infinity.

        A: 12 schemes match bit for bit. Any of them could have given it, so none is the certain cause.
          sequential                       backward
          backward+fma                     pairwise-topdown
          pairwise-bottomup                pairwise-blocked
          lanes2-halves-scalar             lanes2-halves-scalar+fma
          lanes2-halves-masked             lanes2-halves-masked+fma
          threads2-even-serial/sequential  threads2-even-serial/sequential+fma

          Replay of sequential (the first match, only as an example)
          It first overflowed in the product of term 2, so its errors have no total.

        B: 4 schemes match bit for bit. Any of them could have given it, so none is the certain cause.
          sequential+fma  pairwise-topdown+fma  pairwise-bottomup+fma  pairwise-blocked+fma

          Replay of sequential+fma (the first match, only as an example)
          It lost 0 against the exact total: 0 in 0 rounded additions.

        On one run, a calculation that isn't replayed often matches by luck. Add runs of other lengths.

        """,
    }
  })
}

test "a Fortran file with CR LF is replayed under the machine's own counts" with scenarios {
  with_tool(() => {
    write_file(
      "in",
      "1.0D+16\r\n3.25D0\r\n-7.7d-1\r\n-1.0D+16\r\n1.234567D+00\r\n9.1D0\r\n4.4D-1\r\n",
    )
    arguments = "--lanes 3 --threads 2 --top 2 in 0x402a82569b17481b 0x4028000000000000"
    expect run_command(arguments) == CommandResult {
      exit_code: 0,
      stdout: """
        A sum of 7 terms in f64, replayed under 48 schemes.

                       value                   bits                exact total - value
          A            13.254567               0x402a82569b17481b  -1.665e-16
          B            12                      0x4028000000000000  +1.255
          exact total  13.2545669999999995992

        A and B are 706,258,434,213,915 ulps apart.
        The inputs have at most 7 of 17 significant digits. If printing cut them short, a match is only luck.

        A: 11 schemes match bit for bit. Any of them could have given it, so none is the certain cause.
          lanes3-serial-scalar                       lanes3-pairs-scalar
          lanes3-halves-scalar                       lanes3-halves-masked
          lanes3-halves-narrow                       threads2-even-serial/lanes3-serial-masked
          threads2-even-serial/lanes3-pairs-masked   threads2-even-serial/lanes3-halves-masked
          threads2-ceil-serial/lanes3-serial-masked  threads2-ceil-serial/lanes3-pairs-masked
          threads2-ceil-serial/lanes3-halves-masked

          Replay of lanes3-serial-scalar (the first match, only as an example)
          It lost -1.665e-16 against the exact total: -1.665e-16 in 3 rounded additions.

           lost most  by adding  to         which gave
          +4.996e-16  term 7     terms 1-6  13.254567
          -4.441e-16  term 6     term 3     8.3300000000000001

        B: 1 scheme matches bit for bit. One that wasn't tried might match too.
          threads2-floor-serial/backward

          Replay of threads2-floor-serial/backward (the one match)
          It lost +1.255 against the exact total: +1.255 in 4 rounded additions.

          lost most  by adding  to         which gave
            +0.7746  term 4     terms 5-7  -9999999999999990
              +0.48  term 1     terms 2-3  10000000000000002

        On one run, a calculation that isn't replayed often matches by luck. Add runs of other lengths.

        """,
    }
  })
}
