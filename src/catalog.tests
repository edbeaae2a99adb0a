import ./helpers { TermCount, terms_of }

fn names(format: Format, line: Str, count: Size, known: Known = Known {}) -> List<Text> {
  schemes(Shape.of(terms_of(format, "{line}\n".repeat(count))), known).map(scheme => scheme.name())
}

test "a short sum has few schemes" {
  expect names(:f64, "1", 2).join(" ")
    == "sequential backward pairwise-topdown pairwise-bottomup pairwise-blocked "
      + "lanes2-halves-scalar lanes2-halves-masked "
      + "threads2-even-serial/sequential threads2-even-serial/lanes2-halves-scalar"
}

test "a dot product tries each scheme with and without fusing, and no name is repeated" {
  count = each(1, 5, 64, 101)
  fused = names(:f64, "1 2", count)
  expect fused == names(:f64, "1", count).flat_map(name => [name, "{name}+fma"])
  expect Set.of(fused).size == fused.size
}

test "threads usually have the lanes of a real register" {
  expect names(:f32, "1", 101).has("threads6-even-pairs/lanes16-halves-narrow")
  expect not names(:f64, "1", 101).has("threads6-even-pairs/lanes16-halves-narrow")
  expect names(:f64, "1", 101).has("threads64-floor-serial/sequential")
}

test "known counts replace the usual ones, and known threads run every order" {
  tried = names(:f64, "1", 101, Known { lanes: [5, 5], threads: [7] })
  expect tried.has("threads7-ceil-pairs/lanes5-serial-masked")
  expect tried.has("threads7-even-serial/pairwise-blocked")
  expect tried.size == (5 + 9) * (1 + 3 * 3)
}

test "the usual counts are those that README.md lists" {
  tried = names(:f64, "1", 200)
  expect List.filled_by(201, i => i).filter(count => tried.has("lanes{count}-halves-scalar"))
    == [2, 4, 8, 16, 32, 64]
  expect List
      .filled_by(201, i => i)
      .filter(count => tried.has("threads{count}-even-serial/sequential"))
    == [2, 3, 4, 6, 8, 12, 16, 24, 32, 48, 64]
}

// Returns what four threads run, when they split the terms evenly and fold their totals in pairs.
fn orders_in_threads(format: Format, known: Known) -> Text {
  names(format, "1", 101, known)
    .filter_map(name => name.strip_prefix("threads4-even-pairs/"))
    .join(" ")
}

test "a guessed count of threads runs each register's lanes, or the known ones" {
  expect orders_in_threads(:f64, Known {})
    == "sequential lanes2-halves-scalar lanes4-halves-scalar lanes4-halves-narrow "
      + "lanes8-halves-scalar lanes8-halves-narrow"
  expect orders_in_threads(:f32, Known { lanes: [5] })
    == "sequential lanes5-halves-scalar lanes5-halves-narrow"
}

fn sums(take term_counts: List<Size>) -> Shape {
  Shape { format: :f64, is_dot_product: false, term_counts }
}

fn names_for_runs(take term_counts: List<Size>) -> List<Text> {
  schemes(sums(term_counts), Known {}).map(scheme => scheme.name())
}

test "the longest run decides which counts are skipped or refused" {
  expect names_for_runs([1, 17, 2]) == names(:f64, "1", 17)
  expect max_count(sums([3, 600, 5])) == 1200
}

test "a split is skipped only if the threads divide every run evenly" {
  tried = names_for_runs([6, 12, 9])
  expect not tried.has("threads3-floor-serial/sequential")
  for count in [2, 4, 6, 12] { expect tried.has("threads{count}-floor-serial/sequential") }
}

test "the runs' order doesn't change the schemes, or their order" (
  a: TermCount,
  b: TermCount,
  c: TermCount,
) {
  expect names_for_runs([a, b, c]) == names_for_runs([b, c, a])
  expect names_for_runs([a, b, c]) == names_for_runs([b, a, c])
}
