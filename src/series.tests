import printf
import random
import ./helpers { from_hardware, terms_of }
import ./show

fn reported(value: F64?) -> Reported? {
  value.map(x => Reported { value: from_hardware(:f64, x), precision: :full })
}

// The input's lines are separated by commas.
fn run(input: Str, a: F64?, b: F64? = none) -> Run {
  Run { file: "", terms: terms_of(:f64, input.replace(",", "\n")), a: reported(a), b: reported(b) }
}

fn weigh(take runs: List<Run>) -> Series { Series(runs, helpers.three_schemes) }

fn match_names(take runs: List<Run>, side: Side = :a) -> Text {
  weigh(runs).matches(side).map(scheme => scheme.name()).join(" ")
}

// The three schemes give 0.6000000000000001, 0.6 and 0.6 for the first, and 1, 0 and 0 for the
// second. For the third, they give 0, 1 and 0.
const tenths = "0.1,0.2,0.3"
const one_last = "1e17,3,-1e17,1"
const one_first = "1,1e17,3,-1e17"

test "each run can only narrow the schemes that match" {
  expect match_names([run(tenths, 0.6), run(one_last, 0.0)]) == "backward pairwise-topdown"
  expect match_names([run(tenths, 0.6), run(one_first, 1.0)]) == "backward"
  expect match_names([run(one_last, 1.0), run(one_first, 1.0)]) == ""
}

test "a machine is weighed only on the runs that it has results for, and needs one" {
  runs: List<Run> = [run(tenths, none, 0.6), run(one_last, 1.0), run(one_first, none, 0.0)]
  expect match_names(runs, :a) == "sequential"
  expect match_names(runs, :b) == "pairwise-topdown"
  expect match_names([run(tenths, 0.6), run(one_last, 0.0)], :b) == ""
}

test "one NaN, or one zero of the wrong sign, leaves no match" {
  overflowing = "1e308,1e308,-1e308,-1e308"
  expect match_names([run("1", 1.0), run(overflowing, F64.infinity())]) == "sequential"
  expect match_names([run("1", 1.0), run(overflowing, F64.nan())]) == ""
  expect match_names([run("1", 1.0), run("1,-1", -0.0)]) == ""
}

test "a score counts the hits that come after a miss" {
  runs: List<Run> = [run(tenths, none, 0.6), run(one_last, 0.0), run(one_first, 0.0)]
  expect weigh(runs).scores(:a).map(score => (score.hits, score.first_miss else -1))
    == [(1, 1), (1, 2), (2, -1)]
}

test "the closest schemes have the most hits, and at least one, with ties in order" {
  runs: List<Run> = [run(tenths, 0.6, 0.6), run(one_first, 0.0, 2.0), run(one_last, 2.0, 2.0)]
  expect weigh(runs).closest(:a).map(score => score.scheme.name())
    == ["pairwise-topdown", "sequential", "backward"]
  expect weigh(runs).closest(:b).map(score => score.scheme.name())
    == ["backward", "pairwise-topdown"]
}

fn conflict_in(runs: [Run], side: Side = :a) -> (Int, Int)? {
  first_conflict(runs, side).map(pair => (pair.earlier, pair.later))
}

test "the conflict that's named ends first, and then starts first" {
  expect conflict_in([run("1", 1.0), run("2", 2.0), run("2", 3.0), run("1", 4.0)]) == (1, 2)
  expect conflict_in([run("1", none, 1.0), run("1", 1.0), run("1", 1.0), run("1", 2.0)]) == (1, 3)
}

test "a conflict is between one machine's own results" {
  runs: List<Run> = [run("1", 1.0, none), run("1", none, 2.0), run("1", 1.0, 3.0)]
  expect conflict_in(runs, :a) is none
  expect conflict_in(runs, :b) == (1, 2)
}

test "inputs are the same only if they're the same floats in the same order" {
  expect conflict_in([run("0.5,3", 1.0), run("0x1p-1,# three,30e-1", 2.0)]) == (0, 1)
  expect conflict_in([run("0.1", 1.0), run("0.10000000000000001", 2.0)]) == (0, 1)

  (first, second) =
    each(("1,2", "2,1"), ("1,0", "1,-0"), ("1", "1,0"), ("2 3", "3 2"), ("2 3", "6 1"))
  expect conflict_in([run(first, 1.0), run(second, 2.0)]) is none
}

test "results differ if their bits do, unless both are NaNs" {
  nan = run("1", F64.nan())
  negative_nan = Run {
    ..nan,
    a: Reported { value: Float { bits: 0xfff8_0000_0000_0001 }, precision: :full },
  }

  expect conflict_in([nan, negative_nan]) is none
  expect conflict_in([nan, negative_nan, run("1", 1.0)]) == (0, 2)
  expect conflict_in([run("1", 0.0), run("1", -0.0)]) == (0, 1)
}

// Whether two results for the same inputs, as they were printed, are called different.
fn are_called_different(format: Format, first: Str, second: Str) -> Bool {
  runs = [first, second].map(word => Run {
    file: "",
    terms: terms_of(format, "1"),
    a: number.read_result(format, word),
    b: none,
  })

  conflict_in(runs) is not none
}

test "one float is never called different from itself, however it's rounded" (
  format: Format,
  seed: u32,
) {
  var rng = random.new(seed)
  x = helpers.awkward_float(format, edit rng, 0, [4, 70, 1100][rng.below(3)])
  var words: List<Text> = [show.bits(format, x)]
  for _ in 0..6 {
    conversion = "efg"[rng.below(3)]
    word = printf.format_double(helpers.to_hardware(format, x), conversion, rng.below(20))

    // The largest floats can be rounded up beyond the type's range, and that's refused.
    _ = number.read_result(format, word) catch :too_large { continue }
    for other in words { expect not are_called_different(format, other, word) }
    words.push(word)
  }
}

test "a float that's rounded is still called different from one that's three units away" (
  format: Format,
  seed: u32,
) {
  var rng = random.new(seed)
  x = helpers.to_hardware(format, helpers.awkward_float(format, edit rng, 0, 100))
  word = printf.format_double(x, 'e', rng.below(format.digits - 2))
  (mantissa, power) = word.cut('e')

  // Zeros at the end may be padding.
  places = show.without_end_zeros(mantissa.cut('.').1 else "").size
  unit = F64(10).powi((power?.to_int() else panic("%e has an exponent")) - places)
  other = from_hardware(format, x + each(-3.0, 3.0) * unit)
  expect are_called_different(format, word, show.bits(format, other))
}

test "a short result differs from those that are at least a unit of its last digit away" {
  (first, second, is_different) = each(
    ("5", "0x1.8p2", true),
    ("5", "0x1.7ffffffffffffp2", false),
    ("-5", "-0x1p2", true),
    ("-5", "-0x1.0000000000001p2", false),
    ("5", "-5", true),
    ("5", "5.9", false),                     // The larger unit applies.
    ("5.0", "5.9", true),                    // This zero is the float's own.
    ("0.60000000000000000", "0.65", false),  // These aren't.
    ("5D2", "599", false),
    ("500", "501", true),
    ("0.6", "0.7", false),  // The floats are just under 0.1 apart.
    ("0.7", "0.8", true),
    ("1e23", "1.5e23", false),  // The first one's float is 9.99…e22.
    ("5e-324", "0x0p0", true),
    ("1e308", "-1e308", true),
  )
  expect are_called_different(:f64, first, second) == is_different
  expect are_called_different(:f64, second, first) == is_different
}

test "a short result that's given again in full can bring a conflict" {
  short = Run { ..run("1", none), a: number.read_result(:f64, "0.6") }
  expect conflict_in([short, run("1", 0.61), short, run("1", 0.6)]) == (1, 3)
}

test "a decimal zero differs from no finite result, but printing explains no overflow" {
  expect not are_called_different(:f64, each("0", "-0.000", "0e-99"), each("-0x0p0", "1e308"))
  expect are_called_different(:f64, each("0", "1e308"), each("inf", "-inf", "nan"))
}
