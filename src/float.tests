import big
import random
import ./helpers { aligned_units, awkward_float, float_units, from_hardware, product_units }

fn is_balanced(format: Format, rounded: Rounded, answer: big.Integer) -> Bool {
  if not format.is_finite(rounded.result) { return true }
  float_units(format, rounded.result).add(aligned_units(rounded.error)) == answer
}

// Checks all three operations' bits against the processor's, and their errors against big integers.
fn check_operations(format: Format, a: Float, b: Float, c: Float) {
  sum = format.add(a, c)
  expect sum.result == helpers.hardware_add(format, a, c)
  expect format.quick_add(a, c) == sum.result and format.quick_add(c, a) == sum.result
  expect is_balanced(format, sum, float_units(format, a).add(float_units(format, c)))

  product = format.multiply(a, b)
  expect product.result == helpers.hardware_multiply(format, a, b)
  expect is_balanced(format, product, product_units(format, a, b))

  fused = format.multiply_add(a, b, c)
  expect fused.result == helpers.hardware_multiply_add(format, a, b, c)
  expect format.quick_multiply_add(a, b, c) == fused.result
  expect is_balanced(format, fused, product_units(format, a, b).add(float_units(format, c)))
}

test "every mix of zeros, subnormals and the largest numbers" {
  format = each(Format.all)
  edges = helpers.edge_floats(format)
  a = each(edges)
  for b in edges {
    for c in edges { check_operations(format, a, b, c) }
  }
}

test "operands that overlap, at any exponent" (format: Format, seed: u32) {
  var rng = random.new(seed)
  for _ in 0..100 {
    exponent = rng.below(-2 * format.unit_exponent) + format.unit_exponent
    spread = [1, 30, 130, 2000][rng.below(4)]
    a = awkward_float(format, edit rng, exponent, spread)
    b = awkward_float(format, edit rng, 0, spread)
    check_operations(format, a, b, awkward_float(format, edit rng, exponent, spread))

    // Taking away the rounded product leaves only the bits that an unfused product drops.
    product = helpers.to_hardware(format, a) * helpers.to_hardware(format, b)
    opposite = from_hardware(format, -product)
    if format.is_finite(opposite) { check_operations(format, a, b, opposite) }
  }
}

test "a tiny addend decides a product that's halfway between two floats" {
  a = from_hardware(:f64, 1.5)
  b = from_hardware(:f64, 1.0 + F64.epsilon() * each(1.0, 3.0))
  up = Format.f64.multiply_add(a, b, from_hardware(:f64, 1e-300))
  down = Format.f64.multiply_add(a, b, from_hardware(:f64, -1e-300))
  expect up.result.bits == down.result.bits + 1
  check_operations(:f64, a, b, from_hardware(:f64, each(1e-300, -1e-300)))
}

test "infinities and NaN carry on as they do in hardware" {
  format = each(Format.all)
  values = [F64.infinity(), -F64.infinity(), F64.nan(), -2.0].map(x => from_hardware(format, x))
  (x, y) = (each(values), each(values))
  expect format.add(x, y).result == helpers.hardware_add(format, x, y)
  expect format.quick_add(x, y) == helpers.hardware_add(format, x, y)

  large = Float { bits: format.infinity().bits - 1 }
  expect format.multiply_add(large, large, x).result
    == helpers.hardware_multiply_add(format, large, large, x)
}

test "the quick operations, with a term at each distance below the total" (
  format: Format,
  seed: u32,
) {
  var rng = random.new(seed)
  exponent = [0, format.unit_exponent + 70, -format.unit_exponent][rng.below(3)]
  for distance in -2..70 {
    total = awkward_float(format, edit rng, exponent, 0)
    a = awkward_float(format, edit rng, exponent - distance, 0)
    b = awkward_float(format, edit rng, 0, 1)
    expect format.quick_add(total, a) == helpers.hardware_add(format, total, a)
    expect format.quick_multiply_add(a, b, total)
      == helpers.hardware_multiply_add(format, a, b, total)
  }
}
