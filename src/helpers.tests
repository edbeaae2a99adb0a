// The inputs that tests share, and what they compare the program with: the processor's own floats,
// and big integers.
import big
import random
import ./exact { Aligned, Exact }
import ./float { Float, Format }
import ./scheme { Scheme }
import ./terms { Terms }

pub type TermCount = Int where 1 <= it <= 70

// These are few enough to work out by hand.
pub const three_schemes: List<Scheme> = [
  Scheme { order: :sequential },
  Scheme { order: :backward },
  Scheme { order: :pairwise(:topdown) },
]

pub fn to_hardware(format: Format, x: Float) -> F64 {
  if format == :f32 { F32.from_bits(u32(x.bits)) } else { F64.from_bits(x.bits) }
}

// Rounds to the format. Processors differ in a NaN's bits, so every NaN becomes the same one.
pub fn from_hardware(format: Format, x: F64) -> Float {
  if x.is_nan() { return format.nan() }
  Float { bits: if format == :f32 { u64(F32(x).bits()) } else { x.bits() } }
}

pub fn hardware_multiply_add(format: Format, a: Float, b: Float, c: Float) -> Float {
  (x, y, z) = (to_hardware(format, a), to_hardware(format, b), to_hardware(format, c))
  from_hardware(
    format,
    if format == :f32 { F32(x).mul_add(F32(y), F32(z)) } else { x.mul_add(y, z) },
  )
}

// An F64 has more than twice an F32's bits, so rounding twice can't change a sum or a product.
pub fn hardware_add(format: Format, a: Float, b: Float) -> Float {
  from_hardware(format, to_hardware(format, a) + to_hardware(format, b))
}

pub fn hardware_multiply(format: Format, a: Float, b: Float) -> Float {
  from_hardware(format, to_hardware(format, a) * to_hardware(format, b))
}

// Returns a finite float times 2^1074, which is a whole number.
fn whole(format: Format, x: Float) -> big.Integer {
  (fraction, exponent) = to_hardware(format, x).frexp()
  mantissa = big.Integer.from_float(fraction.ldexp(53)) else panic("the float is finite")
  mantissa.shl(exponent + 1074).shr(53)
}

// The four functions below count in units of 2^-2148, the smallest product of two floats.
pub fn product_units(format: Format, a: Float, b: Float) -> big.Integer {
  whole(format, a).mul(whole(format, b))
}

pub fn float_units(format: Format, x: Float) -> big.Integer { whole(format, x).shl(1074) }

pub fn aligned_units(x: Aligned) -> big.Integer { exact_units(x.head).add(exact_units(x.tail)) }

fn exact_units(x: Exact) -> big.Integer { big.Integer.from_i128(x.mantissa).shl(x.exponent + 2148) }

// Returns a finite float within `spread` powers of two of 2^exponent, or else at the end of the
// format's range. Its fraction often has long runs of equal bits, which cause ties and carries.
pub fn awkward_float(format: Format, edit rng: random.Rng, exponent: Int, spread: Int) -> Float {
  bits = format.fraction_bits
  ones = (1 << bits) - 1
  fraction = match rng.below(5) {
    0 => ones >> rng.below(bits + 1)
    1 => ones - (ones >> rng.below(bits + 1))
    2 => (1 << rng.below(bits)) | (1 << rng.below(bits))
    else => rng.below(1 << bits)
  }

  bias = if format == :f32 { 127 } else { 1023 }
  field = (bias + exponent - spread + rng.below(2 * spread + 1)).clamp(0, 2 * bias)
  Float { bits: u64(rng.below(2)) << (format.width - 1) | u64(field << bits | fraction) }
}

// Zero, the ends of the subnormal and normal ranges, and numbers near 1, each with both signs.
pub fn edge_floats(format: Format) -> List<Float> {
  one = from_hardware(format, 1.0).bits
  normal = u64(1) << format.fraction_bits
  largest = from_hardware(format, F64.infinity()).bits - 1
  [
    0,
    1,
    2,
    3,
    normal - 1,
    normal,
    one - normal,
    one - 1,
    one,
    one + 1,
    largest - normal,
    largest,
  ].flat_map(bits => [Float { bits }, Float { bits: bits | u64(1) << (format.width - 1) }])
}

pub fn terms_of(format: Format, text: Str) -> Terms {
  var terms = Terms(format)
  for line in text.lines() { terms.add_line(line) }
  terms
}

// Returns terms of mixed signs and sizes. Some seeds put them near overflow or underflow.
pub fn awkward_terms(format: Format, seed: u32, count: Size, is_dot_product: Bool) -> Terms {
  var rng = random.new(seed), terms = Terms(format)
  largest = if format == :f32 { 127 } else { 1023 }
  exponent = [0, 0, 0, -largest, largest - 4][rng.below(5)]
  spread = [0, 3, 30, 120][rng.below(4)]
  for _ in 0..count {
    var line = awkward_float(format, edit rng, exponent, spread).bits.hex(format.width / 4)
    if is_dot_product {
      line += " 0x" + awkward_float(format, edit rng, 0, spread).bits.hex(format.width / 4)
    }

    terms.add_line("0x{line}")
  }

  terms
}
