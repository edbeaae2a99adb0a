import ./float { Format }
import ./helpers { terms_of }

fn names(format: Format, line: Str, count: Size, known: Known = Known {}) -> List<Text> {
  schemes(terms_of(format, "{line}\n".repeat(count)), known).map(scheme => scheme.name())
}

test "a short sum has few schemes" {
  expect names(:f64, "1", 2).join(" ")
    == "sequential backward pairwise-topdown pairwise-bottomup pairwise-blocked "
      + "lanes2-halves-scalar lanes2-halves-masked "
      + "threads2-even-serial/sequential threads2-even-serial/lanes2-halves-scalar"
}

test "a dot product tries each scheme with and without fusing, and no name is repeated" {
  count = each(1, 5, 64, 101)
  fused = names(:f64, "1 2", count)
  expect fused == names(:f64, "1", count).flat_map(name => [name, "{name}+fma"])
  expect Set.of(fused).size == fused.size
}

test "threads usually have the lanes of a real register" {
  expect names(:f32, "1", 101).has("threads6-even-pairs/lanes16-halves-narrow")
  expect not names(:f64, "1", 101).has("threads6-even-pairs/lanes16-halves-narrow")
  expect names(:f64, "1", 101).has("threads64-floor-serial/sequential")
}

test "known counts replace the usual ones, and known threads run every order" {
  tried = names(:f64, "1", 101, Known { lanes: [5, 5, Int.max_value()], threads: [7] })
  expect tried.has("threads7-ceil-pairs/lanes5-serial-masked")
  expect tried.has("threads7-even-serial/pairwise-blocked")
  expect tried.size == (5 + 7) * (1 + 3 * 2)
}
