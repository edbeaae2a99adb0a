// Lemmas that tie the integer arithmetic to the standard.
part of float

// The gap between floats, in grains, in the range that's `scale` powers of two above the lowest.
spec fn Format.step(self, scale: Int) -> Int { exact.scaled(1, @unit_exponent + scale) }

// Within a range, both of whose ends count, the floats are the whole numbers of steps.
proof fn size_is_steps(format: Format, scale: Int, steps: Int) {
  spec one = 1 << format.fraction_bits

  require scale >= 0, 0 <= steps <= 2 * one, scale == 0 or steps >= one

  claim format.size_of(scale * one + steps) == steps * format.step(scale)

  bits = scale * one + steps
  if steps == 2 * one {
    prove bits / one == scale + 2 and bits % one == 0 by { cases format }
    exact.rescale(one, format.unit_exponent + scale + 1, format.unit_exponent + scale)
  } else if steps >= one {
    prove bits / one == scale + 1 and bits % one == steps - one by { cases format }
  } else {
    prove bits / one == 0 and bits % one == steps by { cases format }
  }
}

proof fn worth_is_size(format: Format, x: Float) {
  spec size = format.size_of(format.magnitude_bits(x))
  claim format.worth(x) == if format.is_negative(x) { -size } else { size }

  bits = Int(format.magnitude_bits(x))
  scale = max((bits >> format.fraction_bits) - 1, 0)
  size_is_steps(format, scale, bits - (scale << format.fraction_bits))
}

proof fn next_is_larger(format: Format, bits: Int) {
  require bits >= 0
  claim 0 <= format.size_of(bits) < format.size_of(bits + 1)
  claim if bits == 0 { format.size_of(bits) == 0 }

  one = 1 << format.fraction_bits
  scale = max(bits / one - 1, 0)
  size_is_steps(format, scale, bits - scale * one)
  size_is_steps(format, scale, bits - scale * one + 1)
}

proof fn sizes_grow(format: Format, low: Int, high: Int) {
  require 0 <= low <= high
  decreases high - low
  claim 0 <= format.size_of(low) and (low == high or format.size_of(low) < format.size_of(high))
  claim if low == 0 { format.size_of(low) == 0 }

  next_is_larger(format, low)
  if low < high { sizes_grow(format, low + 1, high) }
}
