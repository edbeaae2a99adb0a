import ./catalog
import ./helpers { TermCount, from_hardware, terms_of }

// Adds with the processor's own floats.
type Hardware { terms: read Terms, is_fused: Bool }

Hardware is Machine {
  fn zero(self) -> Float { Float { bits: 0 } }

  fn add_term(self, edit _log: NoLog, sum: Float, index: Int) -> Float {
    format = @terms.format
    if not @terms.is_dot_product() {
      return helpers.hardware_add(format, sum, @terms.addends[index])
    }

    factors = @terms.factors[index]
    if @is_fused {
      return helpers.hardware_multiply_add(format, factors.left, factors.right, sum)
    }

    helpers.hardware_add(
      format,
      sum,
      helpers.hardware_multiply(format, factors.left, factors.right),
    )
  }

  fn add(self, edit _log: NoLog, left: Float, right: Float) -> Float {
    helpers.hardware_add(@terms.format, left, right)
  }
}

test "every scheme gives the bits that the processor does" (
  format: Format,
  seed: u32,
  count: TermCount,
  is_dot_product: Bool,
) {
  terms = helpers.awkward_terms(format, seed, count, is_dot_product)
  schemes = catalog.schemes(catalog.Shape.of(terms), catalog.Known { lanes: [4], threads: [3] })
  for trial in try_all(terms, schemes) {
    var log = NoLog {}
    hardware = Hardware { terms, is_fused: trial.scheme.is_fused }
    expect trial.result == hardware.run(edit log, trial.scheme, count)
  }
}

fn trials_of(input: Str) -> List<Trial> { try_all(terms_of(:f64, input), helpers.three_schemes) }

fn match_names(input: Str, reported: F64) -> Text {
  matches = find_matches(:f64, trials_of(input), from_hardware(:f64, reported))
  matches.map(scheme => scheme.name()).join(" ")
}

fn nearest_to(input: Str, reported: F64) -> Trial {
  find_nearest(:f64, trials_of(input), from_hardware(:f64, reported))
}

test "one match, several, or none" {
  input = "0.1\n0.2\n0.3"
  expect match_names(input, 0.6000000000000001) == "sequential"
  expect match_names(input, 0.6) == "backward pairwise-topdown"
  expect match_names(input, 0.5999999999999999) == ""
  expect nearest_to(input, 0.5999999999999999).scheme.order == :backward
}

test "the sign of zero is a bit like any other" {
  expect match_names("1\n-1", 0.0) == "sequential backward pairwise-topdown"
  expect match_names("1\n-1", -0.0) == ""
}

test "an infinity can match, but a NaN can't" {
  input = "1e308\n1e308\n-1e308\n-1e308"
  expect match_names(input, F64.infinity()) == "sequential"
  expect match_names(input, F64.nan()) == ""
  expect Format.f64.is_nan(nearest_to(input, F64.nan()).result)
}

test "the nearest replay is nearest in value, though floats crowd around zero" {
  // The replays give 1 and 0.
  input = "1e17\n3\n-1e17\n1"
  expect match_names(input, 0.001) == ""
  expect nearest_to(input, 0.001).result == float.zero
}
