// Lemmas that show why the quick operations give the standard's results.
part of float

// A float's mantissa, without its sign.
spec fn Format.steps_in(self, x: Float) -> Int { Int(@unpack(x).mantissa).abs() }

spec fn Format.is_normal(self, x: Float) -> Bool { @is_finite(x) and @exponent_field(x) > 0 }

proof fn normal_parts(format: Format, x: Float) {
  spec one = 1 << format.fraction_bits

  require format.exponent_field(x) > 0

  claim format.steps_in(x) == Int(x.bits & (format.hidden_bit() - 1) | format.hidden_bit())
  claim one <= format.steps_in(x) < 2 * one
  claim format.magnitude_bits(x) == (format.exponent_field(x) - 1) * one + format.steps_in(x)
  claim format.unpack(x).exponent == format.unit_exponent + format.exponent_field(x) - 1
  claim format.unpack(x).mantissa
    == if format.is_negative(x) { -format.steps_in(x) } else { format.steps_in(x) }
}

// Whether `sum` is the total with its size changed by amount / 2^shift steps and then rounded, and
// the change stayed within the total's range.
spec fn Format.is_moved(self, total: Float, amount: Int, shift: Int, sum: Float) -> Bool {
  one = 1 << @fraction_bits
  units = 1 << max(shift, 0)
  magnitude = @steps_in(total) * units + amount
  kept = Int(@magnitude_bits(sum)) - (@exponent_field(total) - 1) * one
  one * units <= magnitude < 2 * one * units
    and kept >= 0
    and is_nearest_quotient(magnitude, units, kept)
    and not @is_nan(sum)
    and sum == @with_sign(sum, @is_negative(total))
}

proof fn fraction_is_remainder(amount: Int, shift: Int) {
  spec rest = amount - (amount >> shift) * (1 << shift)
  spec fraction = u64.wrap(amount) <<% (64 - shift)

  require 0 < shift < 63, Int.min_value() <= amount <= Int.max_value()

  claim 0 <= rest < 1 << shift and fraction % 2 == 0
  claim (fraction > 1 << 63) == (2 * rest > 1 << shift)
    and (fraction == 1 << 63) == (2 * rest == 1 << shift)
}

// Such a move is the standard's rounding of total + addend, if the amount is the addend in the
// total's direction, or stands in for it as an odd number.
proof fn move_is_rounding(
  format: Format,
  total: Float,
  addend: Int,
  amount: Int,
  shift: Int,
  sum: Float,
) {
  spec exponent = format.unpack(total).exponent - shift
  spec growth = if format.is_negative(total) { -addend } else { addend }
  spec slip = growth - exact.scaled(amount, exponent)

  require format.is_normal(total), shift > 0, exponent >= exact.grain_exponent
  require format.is_moved(total, amount, shift, sum)
  require slip == 0 or (shift >= 2 and amount % 2 != 0 and slip.abs() < exact.scaled(1, exponent))

  claim every is_zero_negative: Bool {
    sum == format.ieee_round(format.worth(total) + addend, is_zero_negative)
  }

  normal_parts(format, total)
  steps = format.steps_in(total)
  magnitude = steps * (1 << shift) + amount
  kept = Int(format.magnitude_bits(sum))
    - (format.exponent_field(total) - 1) * (1 << format.fraction_bits)
  size = exact.scaled(magnitude, exponent) + slip
  exact.rescale(steps, exponent + shift, exponent)
  prove format.worth(total) + addend == if format.is_negative(total) { -size } else { size }

  prove size > 0
  nearest_by_shifting(format, size, magnitude, exponent, shift, kept)
  prove format.nearest(size, 0) == format.magnitude_bits(sum)
}

// The exponent of the last of the 62 bits that `top_of_product` keeps.
spec fn Format.top_exponent(self, a: Float, b: Float) -> Int {
  @unpack(a).exponent + @unpack(b).exponent + 2 * @fraction_bits - 60
}

// Whether `top` is the size of the product, or stands in for it as an odd number.
spec fn Format.is_top_of_product(self, a: Float, b: Float, top: Int) -> Bool {
  slip = @product_worth(a, b).abs() - exact.scaled(top, @top_exponent(a, b))
  slip == 0 or (top % 2 == 1 and slip.abs() < exact.scaled(1, @top_exponent(a, b)))
}

proof fn product_has_sign(format: Format, a: Float, b: Float) {
  spec size = exact.scaled(
    format.steps_in(a) * format.steps_in(b),
    format.unpack(a).exponent + format.unpack(b).exponent,
  )
  claim size >= 0
  claim format.product_worth(a, b)
    == if format.is_negative(a) != format.is_negative(b) { -size } else { size }
}

// The two mantissas were shifted left by 124 - 2 × fraction_bits between them, to give `wide`.
proof fn odd_high_half_stands_in(format: Format, a: Float, b: Float, wide: Int, top: Int) {
  spec product = format.steps_in(a) * format.steps_in(b)

  require wide == product * (1 << (124 - 2 * format.fraction_bits)), top >= 0
  require wide == top * (1 << 64) or (top % 2 == 1 and (wide - top * (1 << 64)).abs() < 1 << 64)

  claim format.is_top_of_product(a, b, top)

  exponent = format.unpack(a).exponent + format.unpack(b).exponent
  product_has_sign(format, a, b)
  if format == :f32 {
    prove top == product * (1 << 14)
    exact.rescale(product, exponent, exponent - 14)
  } else {
    rest = product - top * (1 << 44)
    exact.rescale(top, exponent + 44, exponent)
    exact.rescale(1, exponent + 44, exponent)
    mul_monotonic(rest.abs() + 1, 1 << 44, exact.scaled(1, exponent))
  }
}
