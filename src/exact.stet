// Binary numbers that are held exactly, with no format's limit on their range.

// Every number here is a whole count of *grains* of 2^-2148, the smallest product of two floats.
pub const grain_exponent = -2148

// The number mantissa × 2^exponent.
pub data Exact { mantissa: i128, exponent: Int } where exponent >= grain_exponent

// The number mantissa × 2^exponent, in grains.
pub spec fn scaled(mantissa: Int, exponent: Int) -> Int {
  mantissa * (1 << max(exponent - grain_exponent, 0))
}

pub spec fn Exact.worth(self) -> Int { scaled(@mantissa, @exponent) }

pub spec fn Aligned.worth(self) -> Int { @head.worth() + @tail.worth() }

pub proof fn rescale(mantissa: Int, from: Int, to: Int) {
  require grain_exponent <= to <= from
  claim scaled(mantissa * (1 << (from - to)), to) == scaled(mantissa, from)
}

pub const zero = Exact { mantissa: 0, exponent: 0 }

// How many bits of two numbers `align` keeps side by side. It's well above the 106 of a product,
// and leaves an i128 room for a carry and a sign.
const window_bits = 124

// The sum of two numbers, as head + tail. The tail is the bits of the smaller number that lie below
// the window, so it's less than one unit of the head.
pub data Aligned { head: Exact, tail: Exact }

pub const nothing = Aligned { head: zero, tail: zero }

pub fn bit_width(magnitude: i128) -> Int {
  require magnitude >= 0
  claim 0 <= result <= 127 and magnitude < 1 << result
  claim if magnitude > 0 { result > 0 and magnitude >= 1 << (result - 1) }

  high = u64.wrap(magnitude >> 64)
  if high != 0 { 64 + high.bit_width() } else { u64.wrap(magnitude).bit_width() }
}

// Returns the exponent of the lowest power of two that's above the number's magnitude.
pub fn Exact.top(self) -> Int { @exponent + bit_width(@mantissa.abs()) }

// Compares two numbers' sizes, whatever their signs.
pub fn Exact.is_larger_than(self, other: Exact) -> Bool {
  claim result == (@worth().abs() > other.worth().abs())

  (mine, theirs) = (@mantissa.abs(), other.mantissa.abs())
  proof size_is_below_top(self, bit_width(mine))
  proof size_is_below_top(other, bit_width(theirs))
  if mine == 0 or theirs == 0 { return mine > theirs }

  proof if @top() > other.top() { rescale(1, @top() - 1, other.top()) }
  proof if @top() < other.top() { rescale(1, other.top() - 1, @top()) }
  if @top() != other.top() { return @top() > other.top() }

  unit = min(@exponent, other.exponent)
  proof rescale(mine, @exponent, unit)
  proof rescale(theirs, other.exponent, unit)
  mine << (@exponent - unit) > theirs << (other.exponent - unit)
}

proof fn size_is_below_top(x: Exact, width: Int) {
  spec magnitude = Int(x.mantissa).abs()

  require width >= 0, magnitude < 1 << width
  require magnitude == 0 or (width > 0 and magnitude >= 1 << (width - 1))

  claim x.worth().abs() == scaled(magnitude, x.exponent) < scaled(1, x.exponent + width)
  claim if magnitude > 0 { x.worth().abs() >= scaled(1, x.exponent + width - 1) }

  rescale(1, x.exponent + width, x.exponent)
}

pub fn Exact.times(self, other: Exact) -> Exact {
  Exact { mantissa: @mantissa * other.mantissa, exponent: @exponent + other.exponent }
}

// Cuts the number into a count of units of 2^unit and what's left. Both have the number's sign.
fn Exact.cut(self, unit: Int) -> (i128, Exact) {
  require unit >= grain_exponent
  claim scaled(result.0, unit) + result.1.worth() == @worth()
  claim if @is_short() and result.1.mantissa != 0 {
    @exponent < unit
      and Int(result.0).abs() <= Int(@mantissa).abs()
      and result.1.worth().abs() < scaled(1, unit)
  }

  if @exponent >= unit {
    proof rescale(@mantissa, @exponent, unit)
    return (@mantissa << (@exponent - unit), zero)
  }

  shift = unit - @exponent
  proof below_one_unit(@exponent, shift)
  if shift >= 127 {
    proof shift_of_sum(127, shift - 127)
    return (0, self)
  }

  magnitude = @mantissa.abs() >> shift
  units = if @mantissa < 0 { -magnitude } else { magnitude }
  proof rescale(units, unit, @exponent)
  (units, Exact { mantissa: @mantissa - (units << shift), exponent: @exponent })
}

proof fn below_one_unit(exponent: Int, shift: Int) {
  require exponent >= grain_exponent, shift >= 0
  claim every rest: i128 {
    if Int(rest).abs() < 1 << shift { scaled(rest, exponent).abs() < scaled(1, exponent + shift) }
  }

  rescale(1, exponent + shift, exponent)
}

// Whether the mantissa is no longer than a product of two floats.
pub spec fn Exact.is_short(self) -> Bool { Int(@mantissa).abs() < 1 << 106 }

// Adds two numbers with no loss, however far apart their exponents are.
pub fn align(x: Exact, y: Exact) -> Aligned {
  claim result.worth() == x.worth() + y.worth()

  // A tail is far too small to cancel the head.
  claim if x.is_short() and y.is_short() and result.tail.mantissa != 0 {
    Int(result.head.mantissa).abs() > 1 << 122
      and result.tail.worth().abs() < scaled(1, result.head.exponent)
  }

  if x.mantissa == 0 { return Aligned { head: y, tail: zero } }
  if y.mantissa == 0 { return Aligned { head: x, tail: zero } }

  (large, small) = if x.top() >= y.top() { (x, y) } else { (y, x) }
  unit = min(large.exponent, max(small.exponent, large.top() - window_bits))
  (small_units, tail) = small.cut(unit)
  proof rescale(large.mantissa, large.exponent, unit)
  spec width = bit_width(large.mantissa.abs())
  prove if large.is_short() and tail.mantissa != 0 {
    (Int(large.mantissa) * (1 << (large.exponent - unit))).abs() >= 1 << 123
  } by {
    prove width <= 106 and large.exponent - unit == window_bits - width
    shift_of_sum(width - 1, window_bits - width)
    mul_monotonic(1 << (width - 1), Int(large.mantissa).abs(), 1 << (window_bits - width))
  }

  mantissa = (large.mantissa << (large.exponent - unit)) + small_units
  Aligned { head: Exact { mantissa, exponent: unit }, tail }
}

// Returns the head, moved to the odd number next to the true sum if there's a tail. Rounding that
// to at least two fewer bits gives the same answer as rounding the true sum.
pub fn Aligned.rounded_to_odd(self) -> Exact {
  claim result.exponent == @head.exponent and (result.mantissa - @head.mantissa).abs() <= 1
  claim if @tail.mantissa == 0 { result == @head } else { Int(result.mantissa).abs() % 2 == 1 }
  claim if @tail.worth().abs() < scaled(1, @head.exponent) {
    (@worth() - result.worth()).abs() < scaled(1, result.exponent)
  }

  nudge = if @head.mantissa & 1 == 0 { @tail.mantissa.sign() } else { 0 }
  Exact { mantissa: @head.mantissa + nudge, exponent: @head.exponent }
}
