// These tests run the real main, and read the replays that it shows.
import server/scenarios { CommandResult, run_command, write_file }
import ./main { caveat, with_tool, write_terms }

test "the additions that lost the most are shown for a match, and for a scheme that's asked for"
    with scenarios {
  with_tool(() => {
    input = "1e17\n3\n1\n-1e17\n"
    output = run_command("- 0 0 --top 1 --explain lanes2-halves-scalar", input: input).stdout
    expect output.contains("\nA and B: ")
    expect output.ends_with("""

        Replay of sequential (the first match, only as an example)
        It lost +4 against the exact total: +4 in 2 rounded additions.

        lost most  by adding  to      which gave
               +3  term 2     term 1  1e+17

        Replay of lanes2-halves-scalar (as asked, which gives 0)
        It matches A and B.
        It lost +4 against the exact total: +4 in 2 rounded additions.

        lost most  by adding  to      which gave
               +3  term 4     term 2  -1e+17

      On one run, a calculation that isn't replayed often matches by luck. Add runs of other lengths.

      """)
  })
}

test "--top can show more than the usual five additions" with scenarios {
  with_tool(() => {
    terms = "-7.3 -3.3 -6.4 6.1 2.7 -6.3 -5.0 7.8 -9.0 3.5 -7.6 -4.1 -0.3 -8.4 -4.9 -5.5"
    input = terms.replace(" ", "\n")
    result = run_command("--top 7 - 0xc047fffffffffffe 0xc047fffffffffffe", input: input)
    expect result == CommandResult {
      exit_code: 0,
      stdout: """
        A sum of 16 terms in f64, replayed under 114 schemes.

                       value                    bits                exact total - value
          A            -47.999999999999986      0xc047fffffffffffe  -1.438e-14
          B            -47.999999999999986      0xc047fffffffffffe  -1.438e-14
          exact total  -48.0000000000000001665

        A and B have the same bits.

        A and B: 1 scheme matches bit for bit. One that wasn't tried might match too.
          backward

          Replay of backward (the one match)
          It lost -1.438e-14 against the exact total: -1.438e-14 in 11 rounded additions.

           lost most  by adding  to           which gave
          -3.553e-15  term 7     terms 8-16   -33.5
          -2.665e-15  term 6     terms 7-16   -39.799999999999997
          -2.665e-15  term 5     terms 6-16   -37.099999999999994
          -2.665e-15  term 2     terms 3-16   -40.699999999999989
          -2.665e-15  term 1     terms 2-16   -47.999999999999986
          +1.776e-15  term 12    terms 13-16  -23.200000000000003
          +1.776e-15  term 11    terms 12-16  -30.800000000000004

        On one run, a calculation that isn't replayed often matches by luck. Add runs of other lengths.

        """,
    }
  })
}

test "--top can show more than five additions for several runs too" with scenarios {
  with_tool(() => {
    // Each of the ones is lost.
    write_file("ones", "1e17\n" + "1\n".repeat(9))
    output = run_command("--top 7 ones 1e17 none ones 1e17 none --explain sequential").stdout
    expect output.lines().count(line => line.trim().starts_with("+1  term ")) == 2 * 7
  })
}

test "the nearest replay is marked as no match, and an overflow is located" with scenarios {
  with_tool(() => {
    expect run_command("tenths 1 1").stdout
      .contains("Replay of sequential (not a match, but the nearest: 0.60000000000000009)")
    expect run_command("- inf inf", input: "1\n1e308\n1e308").stdout.ends_with(
      "It first overflowed in adding term 3 to terms 1-2, so its errors have no total.\n{caveat}"
    )
    expect run_command("- inf inf --type f32", input: "1 1\n1e30 1e30").stdout.ends_with(
      "It first overflowed in the product of term 2, so its errors have no total.\n{caveat}"
    )
  })
}

test "--explain replays run 1, under any scheme that a longer run brought in" with scenarios {
  with_tool(() => {
    write_file("long", "1\n".repeat(20))
    runs = "tenths none 0.6 long 20 20"
    expect run_command("{runs} --top 0 --explain lanes32-serial-scalar").stdout.ends_with("""

        Replay of lanes32-serial-scalar on run 1 (as asked, which gives 0.60000000000000009)
        It matches A.
        It lost -8.327e-17 against the exact total: -8.327e-17 in 2 rounded additions.

      """)
  })
}

// The tests below are of the line that says which machine an explained scheme matches.

// Returns what explaining these schemes adds to a report, and checks that the rest is as it was.
fn explained(schemes: Str, arguments: Str, input: Str = "") -> Text {
  plain = run_command(arguments, input: input)
  expect plain.exit_code == 0 and not plain.stdout.contains("It matches")

  options = schemes.words().map(name => "--explain {name}").join(" ")
  full = run_command("{options} {arguments}", input: input)
  before = plain.stdout.trim_suffix(caveat)
  after = plain.stdout[before.size..]
  expect full.exit_code == 0 and full.stdout.starts_with(before) and full.stdout.ends_with(after)
  full.stdout[before.size..full.stdout.size - after.size]
}

test "each replay that's asked for says which machine it matches" with scenarios {
  with_tool(() => {
    input = "1e8 1.1\n0.3 0.7\n-1e8 1.1\n0.1 0.9\n"
    arguments = "--top 1 - 0x3fd333332c28f5c3 0x3fd33333329f8dc3"
    expect explained("sequential+fma lanes2-halves-scalar sequential", arguments, input) == """

        Replay of sequential+fma (as asked, which gives 0.2999999994628661)
        It matches B.
        It lost +5.371e-10 against the exact total: +5.371e-10 in 3 rounded additions.

         lost most  by adding  to      which gave
        +6.557e-09  term 2     term 1  110000000.21000001

        Replay of lanes2-halves-scalar (as asked, which gives 0.29999999999999999)
        It matches neither A nor B.
        It lost -2.776e-18 against the exact total: +1.388e-17 in 1 rounded addition, -1.665e-17 in products.

         lost most  by adding  to      which gave
        +1.388e-17  term 4     term 2  0.29999999999999999

        Replay of sequential (as asked, which gives 0.2999999934434891)
        It matches A.
        It lost +6.557e-09 against the exact total: +6.557e-09 in 2 rounded additions, -1.665e-17 in products.

         lost most  by adding  to      which gave
        +6.557e-09  term 2     term 1  110000000.21000001

      """
  })
}

test "a replay can match both machines, and says so with --top 0" with scenarios {
  with_tool(() => {
    arguments = "--top 0 tenths 0x3fe3333333333333 0x3fe3333333333333"
    expect explained("backward sequential", arguments) == """

        Replay of backward (as asked, which gives 0.59999999999999998)
        It matches A and B.
        It lost +2.776e-17 against the exact total: +2.776e-17 in 1 rounded addition.

        Replay of sequential (as asked, which gives 0.60000000000000009)
        It matches neither A nor B.
        It lost -8.327e-17 against the exact total: -8.327e-17 in 2 rounded additions.

      """
  })
}

test "a replay that overflowed says which machine it matches" with scenarios {
  with_tool(() => {
    write_terms("sum", "1e308 1e308 -1e308")
    arguments = "sum inf 0x7fe1ccf385ebc8a0"
    expect explained("sequential backward", arguments) == """

        Replay of sequential (as asked, which gives inf)
        It matches A.
        It first overflowed in adding term 2 to term 1, so its errors have no total.

        Replay of backward (as asked, which gives 1e+308)
        It matches B.
        It lost 0 against the exact total: 0 in 0 rounded additions.

      """
  })
}

test "a warning about a result's digits doesn't stop a replay from matching" with scenarios {
  with_tool(() => {
    write_terms("sum", "16777216 1 1")
    arguments = "--type f32 sum 16777216 16777218"
    expect explained("backward", arguments) == """

        Replay of backward (as asked, which gives 16777218)
        It matches B.
        It lost 0 against the exact total: 0 in 0 rounded additions.

      """
  })
}

test "a replay of run 1 says which machine it matches" with scenarios {
  with_tool(() => {
    write_terms("one", "1e8*1.1 0.3*0.7 -1e8*1.1 0.1*0.9")
    write_terms("two", "0.7*0.3 -2.5*1.3 1e6*0.1 0.9*0.9 -1e6*0.1")
    arguments =
      "--top 1 one 0x3fd333332c28f5c3 0x3fd33333329f8dc3 two 0xc001d70a3d708000 0xc001d70a3d70b0d4"
    expect explained("sequential+fma lanes2-halves-scalar", arguments) == """

        Replay of sequential+fma on run 1 (as asked, which gives 0.2999999994628661)
        It matches B.
        It lost +5.371e-10 against the exact total: +5.371e-10 in 3 rounded additions.

         lost most  by adding  to      which gave
        +6.557e-09  term 2     term 1  110000000.21000001

        Replay of lanes2-halves-scalar on run 1 (as asked, which gives 0.29999999999999999)
        It matches neither A nor B.
        It lost -2.776e-18 against the exact total: +1.388e-17 in 1 rounded addition, -1.665e-17 in products.

         lost most  by adding  to      which gave
        +1.388e-17  term 4     term 2  0.29999999999999999

      """
  })
}

test "a replay never matches a machine that has no results" with scenarios {
  with_tool(() => {
    write_terms("one", "1e8*1.1 0.3*0.7 -1e8*1.1 0.1*0.9")
    write_terms("two", "0.7*0.3 -2.5*1.3 1e6*0.1 0.9*0.9 -1e6*0.1")
    arguments = "--top 0 one 0x3fd333332c28f5c3 none two 0xc001d70a3d708000 none"
    expect explained("sequential sequential+fma", arguments) == """

        Replay of sequential on run 1 (as asked, which gives 0.2999999934434891)
        It matches A.
        It lost +6.557e-09 against the exact total: +6.557e-09 in 2 rounded additions, -1.665e-17 in products.

        Replay of sequential+fma on run 1 (as asked, which gives 0.2999999994628661)
        It matches neither A nor B.
        It lost +5.371e-10 against the exact total: +5.371e-10 in 3 rounded additions.

      """
  })
}

test "a replay doesn't match a NaN, or a zero of the other sign" with scenarios {
  with_tool(() => {
    write_terms("big", "3e38 3e38 -3e38 -3e38")
    runs = "big nan 0xffc00000 ".repeat(each(1, 2))
    expect explained("pairwise-topdown", "{runs}--type f32")
      .contains("which gives nan)\n  It matches neither A nor B.\n")
    expect explained("sequential", "dot -0 0").contains("which gives 0)\n  It matches B.\n")
  })
}

test "a replay matches a machine over all of its runs, whichever comes first" with scenarios {
  with_tool(() => {
    write_terms("ones", "1 1")
    (other, machines) = each(
      ("ones 2 2", "A and B"),
      ("ones 2 3", "A"),
      ("ones nan 2", "B"),
      ("ones 3 3", "neither A nor B"),
      ("ones none 2", "A and B"),
      ("ones 3 none", "B"),
    )
    for runs in ["tenths 0.6 0.6 {other}", "{other} tenths 0.6 0.6"] {
      expect explained("backward", runs).contains(")\n  It matches {machines}.\n  It lost ")
    }
  })
}
