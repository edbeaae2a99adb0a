// What IEEE 754 says a float stands for, and what each operation gives. This is the standard that
// the arithmetic is proved against, so it's written to be obvious, and it's never run.
part of float

// The size in grains of the float that has these bits and no sign. Infinity counts as the power of
// two after the largest float, which is how the standard decides what overflows.
pub spec fn Format.size_of(self, bits: Int) -> Int {
  opaque

  one = 1 << @fraction_bits
  (field, fraction) = (bits / one, bits % one)
  if field == 0 { return exact.scaled(fraction, @unit_exponent) }
  exact.scaled(one + fraction, @unit_exponent + field - 1)
}

// Whether the next float up is nearer to `size` than this one, or as near and even.
spec fn Format.rounds_past(self, size: Int, bits: Int) -> Bool {
  bits < @infinity().bits and 2 * size + bits % 2 > @size_of(bits) + @size_of(bits + 1)
}

spec fn Format.is_nearest(self, size: Int, bits: Int) -> Bool {
  0 <= bits <= @infinity().bits
    and (bits == 0 or @rounds_past(size, bits - 1))
    and not @rounds_past(size, bits)
}

// Counts up through the floats until the next one is no better.
spec fn Format.nearest(self, size: Int, from: Int) -> Int {
  opaque

  require 0 <= from <= @infinity().bits, from == 0 or @rounds_past(size, from - 1)
  decreases @infinity().bits - from
  claim @is_nearest(size, result)

  if @rounds_past(size, from) { @nearest(size, from + 1) } else { from }
}

// The float that an exact answer becomes. An exact zero has no sign, so the operation supplies one.
pub spec fn Format.ieee_round(self, answer: Int, is_zero_negative: Bool) -> Float {
  is_negative = if answer == 0 { is_zero_negative } else { answer < 0 }
  @with_sign(Float { bits: u64(@nearest(answer.abs(), 0)) }, is_negative)
}

// An infinity swallows anything finite. Opposite infinities make a NaN, and a NaN stays one.
pub spec fn Format.ieee_add(self, x: Float, y: Float) -> Float {
  opaque

  if @is_finite(x) and @is_finite(y) {
    return @ieee_round(@worth(x) + @worth(y), @is_negative(x) and @is_negative(y))
  }

  if @is_finite(x) { y } else if @is_finite(y) or x == y { x } else { @nan() }
}

// The factors are finite, here and below.
pub spec fn Format.ieee_multiply(self, a: Float, b: Float) -> Float {
  opaque

  @ieee_round(@product_worth(a, b), @is_negative(a) != @is_negative(b))
}

pub spec fn Format.ieee_multiply_add(self, a: Float, b: Float, total: Float) -> Float {
  opaque

  if not @is_finite(total) { return total }
  is_zero_negative = @is_negative(total) and @is_negative(a) != @is_negative(b)
  @ieee_round(@product_worth(a, b) + @worth(total), is_zero_negative)
}

// The two lemmas below check `ieee_round` against the standard's own words.

// No float is nearer to the answer than the one that's chosen, and a tie goes to the even one.
pub proof fn no_float_is_nearer(format: Format, answer: Int, is_zero_negative: Bool, other: Float) {
  spec chosen = format.ieee_round(answer, is_zero_negative)
  spec miss = (answer - format.worth(chosen)).abs()
  spec other_miss = (answer - format.worth(other)).abs()

  require format.is_finite(chosen), format.is_finite(other)

  claim miss <= other_miss
  claim if miss == other_miss and format.worth(other) != format.worth(chosen) {
    chosen.bits % 2 == 0
  }

  bits = format.nearest(answer.abs(), 0)
  other_bits = Int(format.magnitude_bits(other))
  prove format.magnitude_bits(chosen) == bits and chosen.bits % 2 == bits % 2
  prove if answer != 0 { format.is_negative(chosen) == (answer < 0) }
  worth_is_size(format, chosen)
  sizes_grow(format, bits, bits + 1)
  if bits > 0 { sizes_grow(format, bits - 1, bits) }

  if other_bits < bits { sizes_grow(format, other_bits, bits - 1) }
  if other_bits > bits { sizes_grow(format, bits + 1, other_bits) }
}

// An answer overflows just when it's at least half a step beyond the largest float.
pub proof fn only_too_large_overflows(format: Format, answer: Int, is_zero_negative: Bool) {
  spec chosen = format.ieee_round(answer, is_zero_negative)
  spec infinity = Int(format.infinity().bits)
  claim not format.is_nan(chosen)
  claim format.is_finite(chosen)
    == (2 * answer.abs() < format.size_of(infinity - 1) + format.size_of(infinity))

  bits = format.nearest(answer.abs(), 0)
  prove format.magnitude_bits(chosen) == bits
  if bits < infinity - 1 {
    sizes_grow(format, bits, infinity - 1)
    sizes_grow(format, bits + 1, infinity)
  }
}
