// Lemmas that tie the integer arithmetic to the standard.
part of float

// The gap between floats, in grains, in the range that's `scale` powers of two above the lowest.
spec fn Format.step(self, scale: Int) -> Int { exact.scaled(1, @unit_exponent + scale) }

// Within a range, both of whose ends count, the floats are the whole numbers of steps.
proof fn size_is_steps(format: Format, scale: Int, steps: Int) {
  spec one = 1 << format.fraction_bits

  require scale >= 0, 0 <= steps <= 2 * one, scale == 0 or steps >= one

  claim format.size_of(scale * one + steps) == steps * format.step(scale)
}

proof fn worth_is_size(format: Format, x: Float) {
  spec size = format.size_of(format.magnitude_bits(x))
  claim format.worth(x) == if format.is_negative(x) { -size } else { size }
}

proof fn next_is_larger(format: Format, bits: Int) {
  require bits >= 0
  claim 0 <= format.size_of(bits) < format.size_of(bits + 1)
  claim if bits == 0 { format.size_of(bits) == 0 }

  one = 1 << format.fraction_bits
  scale = max(bits / one - 1, 0)
  size_is_steps(format, scale, bits - scale * one + 1)
}

proof fn sizes_grow(format: Format, low: Int, high: Int) {
  require 0 <= low <= high
  decreases high - low
  claim 0 <= format.size_of(low) and (low == high or format.size_of(low) < format.size_of(high))
  claim if low == 0 { format.size_of(low) == 0 }

  if low < high { sizes_grow(format, low + 1, high) }
}

proof fn nearest_is_unique(format: Format, size: Int, bits: Int) {
  require format.is_nearest(size, bits)
  claim format.nearest(size, 0) == bits

  (low, high) = (min(bits, format.nearest(size, 0)), max(bits, format.nearest(size, 0)))
  if low < high {
    sizes_grow(format, low, high - 1)
    sizes_grow(format, low + 1, high)
  }
}

proof fn zero_is_nearest(format: Format) { claim format.nearest(0, 0) == 0 }

// Whether `steps` is amount / step, rounded to the nearest whole number with ties to even.
spec fn is_nearest_quotient(amount: Int, step: Int, steps: Int) -> Bool {
  2 * (amount - steps * step).abs() + steps % 2 <= step
}

// Rounding to a whole number of steps finds the nearest float, if the size is in those steps'
// range.
proof fn nearest_by_steps(format: Format, size: Int, scale: Int, steps: Int) {
  spec one = 1 << format.fraction_bits
  spec step = format.step(scale)

  require scale >= 0, 0 <= size <= 2 * one * step, scale == 0 or size >= one * step
  require steps >= 0, is_nearest_quotient(size, step, steps)

  claim format.nearest(size, 0) == min(scale * one + steps, format.infinity().bits)

  bits = scale * one + steps
  infinity = Int(format.infinity().bits)

  prove bits % 2 == steps % 2
  size_is_steps(format, scale, steps)
  if steps < 2 * one { size_is_steps(format, scale, steps + 1) }

  if bits > 0 {
    next_is_larger(format, bits - 1)
    if scale == 0 or steps > one { size_is_steps(format, scale, steps - 1) }
  }

  if bits > infinity {
    sizes_grow(format, infinity - 1, bits - 1)
    sizes_grow(format, infinity, bits)
  }

  nearest_is_unique(format, size, min(bits, infinity))
}

// The same for magnitude × 2^exponent, when a step is 2^shift of its units. An odd magnitude is
// never on a float or halfway between two if two bits are dropped, so it can stand in for any size
// that's less than a unit away.
proof fn nearest_by_shifting(
  format: Format,
  size: Int,
  magnitude: Int,
  exponent: Int,
  shift: Int,
  kept: Int,
) {
  spec one = 1 << format.fraction_bits
  spec scale = exponent + shift - format.unit_exponent
  spec slip = size - exact.scaled(magnitude, exponent)

  require exponent >= exact.grain_exponent, shift >= 0, scale >= 0
  require 0 <= magnitude < 2 * one * (1 << shift), scale == 0 or magnitude >= one * (1 << shift)
  require kept >= 0, is_nearest_quotient(magnitude, 1 << shift, kept)
  require slip == 0
    or (shift >= 2 and magnitude % 2 == 1 and slip.abs() < exact.scaled(1, exponent))

  claim format.nearest(size, 0) == min(scale * one + kept, format.infinity().bits)

  (unit, units) = (exact.scaled(1, exponent), 1 << shift)
  exact.rescale(1, exponent + shift, exponent)
  prove format.step(scale) == units * unit and size == magnitude * unit + slip
  quotient_survives_scaling(magnitude, units, kept, unit, slip)
  mul_monotonic(magnitude + 1, 2 * one * units, unit)
  if scale > 0 { prove (one * units) % 2 == 0 }

  nearest_by_steps(format, size, scale, kept)
}

proof fn quotient_survives_scaling(amount: Int, step: Int, steps: Int, unit: Int, slip: Int) {
  require unit > 0, steps >= 0, is_nearest_quotient(amount, step, steps)
  require slip == 0 or (step % 4 == 0 and amount % 2 == 1 and slip.abs() < unit)
  claim is_nearest_quotient(amount * unit + slip, step * unit, steps)
}

// How many of a number's low bits a float has no room for. It's negative if there's room for more.
spec fn Format.excess_bits(self, width: Int, exponent: Int) -> Int {
  max(width - @fraction_bits - 1, @unit_exponent - exponent)
}

// Shifting out just the excess bits of a magnitude leaves the nearest float's mantissa.
proof fn nearest_by_width(
  format: Format,
  size: Int,
  magnitude: Int,
  width: Int,
  exponent: Int,
  kept: Int,
) {
  spec shift = format.excess_bits(width, exponent)
  spec scale = exponent + shift - format.unit_exponent
  spec slip = size - exact.scaled(magnitude, exponent)

  require exponent >= exact.grain_exponent, width > 0, 1 << (width - 1) <= magnitude < 1 << width
  require kept >= 0
  require if shift <= 0 {
    kept == magnitude * (1 << -shift)
  } else {
    is_nearest_quotient(magnitude, 1 << shift, kept)
  }

  require slip == 0
    or (shift >= 2 and magnitude % 2 == 1 and slip.abs() < exact.scaled(1, exponent))

  claim format.nearest(size, 0)
    == min(scale * (1 << format.fraction_bits) + kept, format.infinity().bits)

  if shift <= 0 {
    shift_of_sum(width, -shift)
    nearest_by_shifting(format, size, kept, exponent + shift, 0, kept)
  } else {
    shift_of_sum(format.fraction_bits, shift)
    nearest_by_shifting(format, size, magnitude, exponent, shift, kept)
  }
}

// A long odd number rounds as everything less than a unit away from it does.
proof fn odd_stands_in(format: Format, odd: Exact, width: Int, answer: Int) {
  spec magnitude = Int(odd.mantissa).abs()

  require width >= format.fraction_bits + 3, 1 << (width - 1) <= magnitude < 1 << width
  require magnitude % 2 == 1, (answer - odd.worth()).abs() < exact.scaled(1, odd.exponent)

  claim format.nearest(answer.abs(), 0) == format.nearest(odd.worth().abs(), 0)
  claim answer != 0 and (answer < 0) == (odd.mantissa < 0)

  shift = format.excess_bits(width, odd.exponent)
  quarter = 1 << (shift - 2)
  kept = (magnitude + 2 * quarter) / (4 * quarter)

  // Halfway between two floats is an even number, so an odd one is at least a whole unit from it.
  prove (magnitude - 4 * (kept * quarter)).abs() < 2 * quarter
  nearest_by_width(format, answer.abs(), magnitude, width, odd.exponent, kept)
  nearest_by_width(format, odd.worth().abs(), magnitude, width, odd.exponent, kept)
}
