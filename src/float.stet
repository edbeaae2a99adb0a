// IEEE 754 addition, multiplication and fused multiply-add, built from integers. Each rounds to the
// nearest float, with ties to even, and also returns exactly what its rounding lost.
import ./exact { Aligned, Exact }

part ieee, proofs/rounding, proofs/quick

// `unit_exponent` is the exponent of the smallest subnormal number, and `digits` is how many
// decimal digits it takes to tell any two floats apart.
pub table Format | width: Int | fraction_bits: Int | unit_exponent: Int | digits: Int {
  f32            | 32         | 23                 | -149               | 9
  f64            | 64         | 52                 | -1074              | 17
}

// A float's bits, in a format that's kept elsewhere. An f32 uses the low half.
pub data Float { bits: u64 }

pub const zero = Float { bits: 0 }

// What an operation returned, and its error: the exact answer minus the result. The error of an
// infinity or a NaN isn't a number, and is given as zero.
pub data Rounded { result: Float, error: Aligned }

fn Format.sign_bit(self) -> u64 { u64(1) << (@width - 1) }

// Returns the leading 1 that a normal number doesn't store, which is also the step between
// exponents.
fn Format.hidden_bit(self) -> u64 { u64(1) << @fraction_bits }

pub fn Format.infinity(self) -> Float { Float { bits: @sign_bit() - @hidden_bit() } }

pub fn Format.nan(self) -> Float { Float { bits: @infinity().bits + @hidden_bit() / 2 } }

// Whether the float has no bits beyond the format's width.
fn Format.holds(self, x: Float) -> Bool { x.bits >> (@width - 1) <= 1 }

pub fn Format.magnitude_bits(self, x: Float) -> u64 { x.bits & (@sign_bit() - 1) }

pub fn Format.is_negative(self, x: Float) -> Bool { x.bits & @sign_bit() != 0 }

pub fn Format.is_finite(self, x: Float) -> Bool { @magnitude_bits(x) < @infinity().bits }

pub fn Format.is_nan(self, x: Float) -> Bool { @magnitude_bits(x) > @infinity().bits }

pub fn Format.with_sign(self, x: Float, is_negative: Bool) -> Float {
  Float { bits: @magnitude_bits(x) | (if is_negative { @sign_bit() } else { 0 }) }
}

// Returns the number that a finite float stands for.
pub fn Format.unpack(self, x: Float) -> Exact {
  claim result.mantissa.abs() < 1 << 53

  bits = Int(@magnitude_bits(x))

  // Subnormal numbers have the same unit as the lowest normal ones, and no hidden bit.
  scale = max((bits >> @fraction_bits) - 1, 0)
  magnitude = bits - (scale << @fraction_bits)
  mantissa = if @is_negative(x) { -magnitude } else { magnitude }
  Exact { mantissa, exponent: @unit_exponent + scale }
}

pub fn Format.product(self, a: Float, b: Float) -> Exact {
  claim result.is_short() and result.worth() == @product_worth(a, b)

  @unpack(a).times(@unpack(b))
}

pub spec fn Format.worth(self, x: Float) -> Int { @unpack(x).worth() }

pub spec fn Format.product_worth(self, a: Float, b: Float) -> Int {
  (x, y) = (@unpack(a), @unpack(b))
  exact.scaled(x.mantissa * y.mantissa, x.exponent + y.exponent)
}

// Whether a result plus its error is the exact answer, unless it overflowed.
pub spec fn Format.accounts_for(self, rounded: Rounded, answer: Int) -> Bool {
  if @is_finite(rounded.result) {
    @worth(rounded.result) + rounded.error.worth() == answer
  } else {
    true
  }
}

// Returns the float of magnitude × 2^unit, or infinity. The magnitude has its hidden bit, unless
// the unit is the lowest. That bit is added to the exponent, and so is a carry out of the rounding.
fn Format.pack(self, is_negative: Bool, magnitude: i128, unit: Int) -> Float {
  proved require unit >= @unit_exponent and 0 <= magnitude <= 2 << @fraction_bits
  proved require unit == @unit_exponent or magnitude >= 1 << @fraction_bits
  spec unlimited = (unit - @unit_exponent) * (1 << @fraction_bits) + magnitude
  claim result == @with_sign(Float { bits: u64(min(unlimited, @infinity().bits)) }, is_negative)
  claim if @is_finite(result) {
    @worth(result) == exact.scaled(if is_negative { -magnitude } else { magnitude }, unit)
  }

  bits = (i128(unit - @unit_exponent) << @fraction_bits) + magnitude
  packed = @with_sign(Float { bits: u64(min(bits, i128(@infinity().bits))) }, is_negative)
  prove @is_negative(packed) == is_negative
    and @magnitude_bits(packed) == min(bits, i128(@infinity().bits))

  // A carry out of the rounding halves the mantissa and doubles the unit.
  proof exact.rescale(@unpack(packed).mantissa, unit + 1, unit)
  packed
}

// Returns the nearest float, and the error in units of 2^x.exponent.
pub fn Format.round(self, x: Exact) -> (Float, i128) {
  claim result.0 == @ieee_round(x.worth(), false)
  claim if @is_finite(result.0) {
    @worth(result.0) + exact.scaled(result.1, x.exponent) == x.worth()
  }

  if x.mantissa == 0 { return (zero, 0) }

  magnitude = x.mantissa.abs()
  width = exact.bit_width(magnitude)
  unit = max(x.exponent + width - @fraction_bits - 1, @unit_exponent)
  (kept, lost) = shift_to_nearest(magnitude, unit - x.exponent)
  error = if x.mantissa < 0 { -lost } else { lost }

  spec signed = if x.mantissa < 0 { -kept } else { kept }
  proof kept_bits_fit(magnitude, width, @fraction_bits, unit - x.exponent, kept, lost)
  proof if unit <= x.exponent {
    exact.rescale(x.mantissa, x.exponent, unit)
  } else {
    exact.rescale(signed, unit, x.exponent)
  }

  prove exact.scaled(signed, unit) + exact.scaled(error, x.exponent) == x.worth()
  prove x.worth().abs() == exact.scaled(magnitude, x.exponent)
    and x.worth() != 0
    and (x.worth() < 0) == (x.mantissa < 0)
  proof nearest_by_width(self, x.worth().abs(), magnitude, width, x.exponent, kept)
  (@pack(x.mantissa < 0, kept, unit), error)
}

// Whether dividing the magnitude by 2^shift, one way or the other, gives `kept` and leaves `lost`.
spec fn is_quotient(magnitude: Int, shift: Int, kept: Int, lost: Int) -> Bool {
  if shift <= 0 { return kept == magnitude * (1 << -shift) and lost == 0 }
  kept * (1 << shift) + lost == magnitude and -(1 << shift) < lost < 1 << shift
}

// Dropping at least the bits that a float has no room for leaves a mantissa that fits, and dropping
// only those leaves one that has its hidden bit.
proof fn kept_bits_fit(
  magnitude: Int,
  width: Int,
  fraction_bits: Int,
  shift: Int,
  kept: Int,
  lost: Int,
) {
  require width > 0, 1 << (width - 1) <= magnitude < 1 << width
  require fraction_bits == 23 or fraction_bits == 52
  require shift >= width - fraction_bits - 1, is_quotient(magnitude, shift, kept, lost)
  claim 0 <= kept <= 2 << fraction_bits
  claim if shift == width - fraction_bits - 1 { kept >= 1 << fraction_bits }

  if shift <= 0 { shift_of_sum(width, -shift) } else { shift_of_sum(shift, fraction_bits) }
}

// Divides by 2^shift with ties to even, and returns the quotient and the remainder.
fn shift_to_nearest(magnitude: i128, shift: Int) -> (i128, i128) {
  require 0 <= magnitude < i128(1) << 126
  claim is_quotient(magnitude, shift, result.0, result.1)
  claim if shift > 0 { is_nearest_quotient(magnitude, 1 << shift, result.0) }

  if shift <= 0 { return (magnitude << -shift, 0) }
  if shift >= 127 {
    proof shift_of_sum(126, shift - 126)
    return (0, magnitude)
  }

  one = i128(1) << shift
  kept = magnitude >> shift
  rest = magnitude - (kept << shift)
  if 2 * rest + (kept & 1) > one { (kept + 1, rest - one) } else { (kept, rest) }
}

// Rounds x + y. If that's exactly zero, IEEE 754 takes its sign from the operands' signs.
fn Format.round_sum(self, x: Exact, y: Exact, is_zero_negative: Bool) -> Rounded {
  proved require x.is_short() and y.is_short()
  claim result.result == @ieee_round(x.worth() + y.worth(), is_zero_negative)
  claim @accounts_for(result, x.worth() + y.worth())

  sum = exact.align(x, y)
  odd = sum.rounded_to_odd()
  proof zero_is_nearest(self)
  proof if sum.tail.mantissa != 0 {
    odd_stands_in(self, odd, exact.bit_width(odd.mantissa.abs()), sum.worth())
  }

  prove (odd.worth() == 0) == (odd.mantissa == 0) and (odd.worth() < 0) == (odd.mantissa < 0)
  prove @ieee_round(sum.worth(), is_zero_negative) == @ieee_round(odd.worth(), is_zero_negative)
  if odd.mantissa == 0 {
    return Rounded { result: @with_sign(zero, is_zero_negative), error: exact.nothing }
  }

  (result, lost) = @round(odd)
  if not @is_finite(result) { return Rounded { result, error: exact.nothing } }

  head = Exact { mantissa: lost + (sum.head.mantissa - odd.mantissa), exponent: odd.exponent }
  Rounded { result, error: Aligned { head, tail: sum.tail } }
}

pub fn Format.add(self, x: Float, y: Float) -> Rounded {
  claim result.result == @ieee_add(x, y)
  claim @accounts_for(result, @worth(x) + @worth(y))
  claim if @is_finite(result.result) { @is_finite(x) and @is_finite(y) }

  if @is_finite(x) and @is_finite(y) {
    return @round_sum(@unpack(x), @unpack(y), @is_negative(x) and @is_negative(y))
  }

  result = if @is_finite(x) { y } else if @is_finite(y) or x == y { x } else { @nan() }
  Rounded { result, error: exact.nothing }
}

pub fn Format.multiply(self, a: Float, b: Float) -> Rounded {
  require @is_finite(a), @is_finite(b)
  claim result.result == @ieee_multiply(a, b)
  claim @accounts_for(result, @product_worth(a, b))

  @round_sum(@product(a, b), exact.zero, @is_negative(a) != @is_negative(b))
}

// Returns a × b + total, rounded once.
pub fn Format.multiply_add(self, a: Float, b: Float, total: Float) -> Rounded {
  require @is_finite(a), @is_finite(b)
  claim result.result == @ieee_multiply_add(a, b, total)
  claim @accounts_for(result, @product_worth(a, b) + @worth(total))
  claim if @is_finite(result.result) { @is_finite(total) }

  if not @is_finite(total) { return Rounded { result: total, error: exact.nothing } }
  is_zero_negative = @is_negative(total) and @is_negative(a) != @is_negative(b)
  @round_sum(@product(a, b), @unpack(total), is_zero_negative)
}

// The same as `add(total, x).result`, but several times faster in a long sum.
pub inline fn Format.quick_add(self, total: Float, x: Float) -> Float {
  require @holds(total)
  claim result == @ieee_add(total, x)

  field = @exponent_field(total)
  x_field = @exponent_field(x)
  shift = field - x_field
  if x_field > 0 and 0 < shift < 63 and @is_finite(total) {
    magnitude = Int(x.bits & (@hidden_bit() - 1) | @hidden_bit())
    amount = negated_if(@is_negative(total) != @is_negative(x), magnitude)
    if @moved(total, amount, shift) is some(sum) {
      proof normal_parts(self, x)
      proof normal_parts(self, total)
      prove @is_finite(x)
      proof move_is_rounding(self, total, @worth(x), amount, shift, sum)
      return sum
    }
  }

  @add(total, x).result
}

// The same as `multiply_add(a, b, total).result`, but several times faster in a long sum.
pub inline fn Format.quick_multiply_add(self, a: Float, b: Float, total: Float) -> Float {
  require @is_finite(a), @is_finite(b), @holds(total)
  claim result == @ieee_multiply_add(a, b, total)

  a_field = @exponent_field(a)
  b_field = @exponent_field(b)
  if a_field > 0 and b_field > 0 and @exponent_field(total) > 0 and @is_finite(total) {
    magnitude = @top_of_product(a, b)

    // The shift is how many places the magnitude's last bit lies below the total's. A normal
    // float's last bit has the exponent e = unit_exponent + field - 1. The two mantissas were
    // shifted left by 124 - 2 × fraction_bits between them, and 64 bits of their product were
    // dropped. So the shift is e(total) - (e(a) + e(b) + 2 × fraction_bits - 60), which comes to
    // this.
    shift = @exponent_field(total) - a_field - b_field + 61 - 2 * @fraction_bits - @unit_exponent
    if 1 < shift < 63 {
      is_opposed = @is_negative(Float { bits: a.bits ^ b.bits ^ total.bits })
      amount = negated_if(is_opposed, magnitude)
      if @moved(total, amount, shift) is some(sum) {
        prove is_opposed == (@is_negative(total) != (@is_negative(a) != @is_negative(b))) by bits
        proof normal_parts(self, a)
        proof normal_parts(self, b)
        proof normal_parts(self, total)
        prove @unpack(total).exponent - shift == @top_exponent(a, b)
        proof product_has_sign(self, a, b)
        proof move_is_rounding(self, total, @product_worth(a, b), amount, shift, sum)
        return sum
      }
    }
  }

  @multiply_add(a, b, total).result
}

inline fn Format.exponent_field(self, x: Float) -> Int { Int(@magnitude_bits(x) >> @fraction_bits) }

// Returns the top 62 bits of two normal floats' product. The last is set if any below them are.
inline fn Format.top_of_product(self, a: Float, b: Float) -> Int {
  proved require @exponent_field(a) > 0 and @exponent_field(b) > 0
  claim 0 <= result and @is_top_of_product(a, b, result)

  left = (a.bits <<% (63 - @fraction_bits)) | (u64(1) << 63)
  right = (b.bits & (@hidden_bit() - 1) | @hidden_bit()) <<% (61 - @fraction_bits)
  top = left.mul_high(right) | u64(left *% right != 0)

  proof normal_parts(self, a)
  proof normal_parts(self, b)
  prove left == @steps_in(a) * (1 << (63 - @fraction_bits))
  prove right == @steps_in(b) * (1 << (61 - @fraction_bits))
  proof odd_high_half_stands_in(self, a, b, Int(left) * Int(right), top)
  Int(top)
}

// Signs are as good as random, so this avoids a branch.
inline fn negated_if(is_negated: Bool, n: Int) -> Int {
  claim if n >= 0 {
    result == if is_negated { -n } else { n }
  }

  (n ^ -Int(is_negated)) +% Int(is_negated)
}

// Between two powers of two, floats are evenly spaced and their bits count up. So this adds
// amount / 2^shift ulps straight to the bits, or returns none if the exponent would change.
inline fn Format.moved(self, total: Float, amount: Int, shift: Int) -> Float? {
  proved require @holds(total) and @is_normal(total) and 0 < shift < 63
  claim if result is some(sum) { @is_moved(total, amount, shift, sum) }

  whole = amount >> shift
  bits = total.bits +% u64.wrap(whole)
  if (bits ^ total.bits) >= @hidden_bit() { return none }

  fraction = u64.wrap(amount) <<% (64 - shift)
  is_rounded_up = (fraction | (bits & 1)) > (u64(1) << 63)
  sum = Float { bits: bits +% u64(is_rounded_up) }

  spec one = 1 << @fraction_bits
  spec floor = @steps_in(total) + whole
  proof normal_parts(self, total)
  proof fraction_is_remainder(amount, shift)
  prove one <= floor < 2 * one and floor % 2 == bits % 2 by { cases self }
  prove is_rounded_up == (fraction > 1 << 63 or (fraction == 1 << 63 and bits % 2 == 1))
  prove @magnitude_bits(sum) == @magnitude_bits(total) + whole + Int(is_rounded_up)
    and not @is_nan(sum)
    and sum == @with_sign(sum, @is_negative(total))

  proof mul_monotonic(one, floor, 1 << shift)
  sum
}
