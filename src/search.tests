import ./catalog
import ./helpers { from_hardware, terms_of }

// Adds with the processor's own floats.
type Hardware { terms: read Terms, is_fused: Bool }

Hardware is Machine {
  fn zero(self) -> Float { Float { bits: 0 } }

  fn add_term(self, edit _log: NoLog, sum: Float, index: Int) -> Float {
    format = @terms.format
    if not @terms.is_dot_product() {
      return helpers.hardware_add(format, sum, @terms.addends[index])
    }

    factors = @terms.factors[index]
    if @is_fused {
      return helpers.hardware_multiply_add(format, factors.left, factors.right, sum)
    }

    helpers.hardware_add(
      format,
      sum,
      helpers.hardware_multiply(format, factors.left, factors.right),
    )
  }

  fn add(self, edit _log: NoLog, left: Float, right: Float) -> Float {
    helpers.hardware_add(@terms.format, left, right)
  }
}

type TermCount = Int where 1 <= it <= 40

test "every scheme gives the bits that the processor does" (
  format: Format,
  seed: u32,
  count: TermCount,
  is_dot_product: Bool,
) {
  terms = helpers.awkward_terms(format, seed, count, is_dot_product)
  schemes = catalog.schemes(catalog.Shape.of(terms), catalog.Known { lanes: [4], threads: [3] })
  for trial in try_all(terms, schemes) {
    var log = NoLog {}
    hardware = Hardware { terms, is_fused: trial.scheme.is_fused }
    expect trial.result == hardware.run(edit log, trial.scheme, count)
  }
}

fn finding(input: Str, reported: F64) -> Finding {
  schemes = [
    Scheme { order: :sequential },
    Scheme { order: :backward },
    Scheme { order: :pairwise(:topdown) },
  ]
  find(:f64, try_all(terms_of(:f64, input), schemes), from_hardware(:f64, reported))
}

test "one match, several, or none" {
  input = "0.1\n0.2\n0.3"
  expect finding(input, 0.6000000000000001) is :lone(trial) and trial.scheme.order == :sequential
  expect finding(input, 0.6) is :ambiguous(trials) and trials.size == 2
  expect finding(input, 0.5999999999999999) is :unmatched(near) and near.scheme.order == :backward
}

test "the sign of zero is a bit like any other" {
  expect finding("1\n-1", 0.0) is :ambiguous(_)
  expect finding("1\n-1", -0.0) is :unmatched(_)
}

test "an infinity can match, but a NaN can't" {
  input = "1e308\n1e308\n-1e308\n-1e308"
  expect finding(input, F64.infinity()) is :lone(trial) and trial.scheme.order == :sequential
  expect finding(input, F64.nan()) is :unmatched(near) and Format.f64.is_nan(near.result)
}

test "the nearest replay is nearest in value, though floats crowd around zero" {
  // The replays give 1 and 0.
  expect finding("1e17\n3\n-1e17\n1", 0.001) is :unmatched(near) and near.result == float.zero
}
