// Replays every scheme, and finds the ones that give a reported result.
import big
import parallel
import ./float { Float, Format }
import ./ideal { Ideal }
import ./replay { Machine }
import ./scheme { Scheme }
import ./terms { Terms }
import ./total

pub data Trial { scheme: Scheme, result: Float }

// A machine that only works out results.
type Calculator { terms: read Terms, is_fused: Bool }

type NoLog {}

Calculator is Machine {
  spec fn ideal(self) -> Ideal { Ideal { terms: @terms, is_fused: @is_fused } }
  spec fn value(self, sum: Float) -> Float { sum }

  fn zero(self) -> Float { float.zero }

  // Naming the format makes its masks and shifts constants in the hot loop.
  inline fn add_term(self, edit _log: NoLog, sum: Float, index: Int) -> Float {
    match @terms.format {
      :f32 => @add_term_as(:f32, sum, index)
      :f64 => @add_term_as(:f64, sum, index)
    }
  }

  fn add(self, edit _log: NoLog, left: Float, right: Float) -> Float {
    @terms.format.add(left, right).result
  }
}

inline fn Calculator.add_term_as(self, format: Format, sum: Float, index: Int) -> Float {
  if not @is_fused { return format.quick_add(sum, @terms.addends[index]) }
  factors = @terms.factors[index]
  format.quick_multiply_add(factors.left, factors.right, sum)
}

pub fn result_of(terms: Terms, scheme: Scheme) -> Float {
  claim result == ideal.result_of(terms, scheme)

  var log = NoLog {}
  calculator = Calculator { terms, is_fused: scheme.is_fused }
  calculator.run(edit log, scheme, terms.count())
}

pub fn try_all(terms: Terms, schemes: [Scheme]) -> List<Trial> {
  // Every scheme is tried, and gives the bits that an IEEE 754 machine would.
  claim result.map(trial => trial.scheme) == schemes
  claim every trial in result { trial.result == ideal.result_of(terms, trial.scheme) }

  parallel.map(schemes, scheme => Trial { scheme, result: result_of(terms, scheme) })
}

// The schemes that give every bit of the reported result. A NaN never matches, since its bits
// depend on the processor and not on the order of the sum.
pub spec fn matching(format: Format, trials: [Trial], reported: Float) -> [Scheme] {
  if format.is_nan(reported) {
    []
  } else {
    trials.filter(trial => trial.result.bits == reported.bits).map(trial => trial.scheme)
  }
}

pub fn find_matches(format: Format, trials: [Trial], reported: Float) -> List<Scheme> {
  // A scheme is listed only when every bit agrees, and none that agrees is left out.
  claim every scheme in result { trials.has(Trial { scheme, result: reported }) }
  claim result == matching(format, trials, reported)

  if format.is_nan(reported) { return [] }
  trials.filter(trial => trial.result == reported).map(trial => trial.scheme)
}

// Whether the trial's result is finite and as near in value as any other that is.
spec fn is_nearest(format: Format, trial: Trial, trials: [Trial], reported: Float) -> Bool {
  every other in trials {
    if format.is_finite(other.result) {
      format.is_finite(trial.result)
        and (format.worth(trial.result) - format.worth(reported)).abs()
          <= (format.worth(other.result) - format.worth(reported)).abs()
    }
  }
}

// Returns the trial to offer for a result that has no match. The first of equals is taken.
pub fn find_nearest(format: Format, trials: [Trial], reported: Float) -> Trial {
  require not trials.is_empty()

  // No replay came nearer to a finite result than the one that's offered.
  claim if format.is_finite(reported) {
    trials.has(result) and is_nearest(format, result, trials, reported)
  }

  var nearest = trials[0]
  for trial in trials {
    if is_nearer(format, trial.result, nearest.result, reported) { nearest = trial }
  }

  nearest
}

// Whether x is nearer to the target than y is. Floats crowd around zero, so counting steps is only
// for a target that has no value.
fn is_nearer(format: Format, x: Float, y: Float, target: Float) -> Bool {
  if not format.is_finite(target) {
    return steps_apart(format, x, target) < steps_apart(format, y, target)
  }

  if not format.is_finite(x) or not format.is_finite(y) { return format.is_finite(x) }
  distance(format, x, target).compare(distance(format, y, target)) < 0
}

// Returns how far apart two finite floats are, in grains.
pub fn distance(format: Format, x: Float, y: Float) -> big.Integer {
  claim result.value() == (format.worth(x) - format.worth(y)).abs()

  total.grains_of(format.unpack(x)).sub(total.grains_of(format.unpack(y))).abs()
}

// Returns how many steps from one float to the next lead from x to y. Both zeros count as one
// float, and every NaN as one that's beyond infinity.
pub fn steps_apart(format: Format, x: Float, y: Float) -> i128 {
  (position(format, x) - position(format, y)).abs()
}

fn position(format: Format, x: Float) -> i128 {
  if format.is_nan(x) { return format.nan().bits }
  magnitude = i128(format.magnitude_bits(x))
  if format.is_negative(x) { -magnitude } else { magnitude }
}
