import random
import ./float { Float, Format }
import ./helpers

test "a total of products is what big integers give" (format: Format, seed: u32, count: u8) {
  var rng = random.new(seed), total = Total(), expected = big.Integer.from_int(0)
  spread = [0, 40, 2000][rng.below(3)]
  for _ in 0..count {
    a = helpers.awkward_float(format, edit rng, 0, spread)
    b = helpers.awkward_float(format, edit rng, 0, spread)
    total.add(format.unpack(a).times(format.unpack(b)))
    expected = expected.add(helpers.product_units(format, a, b))
  }

  expect total.grains() == expected
}

test "the smallest product survives beside the largest" {
  tiny = Format.f64.unpack(Float { bits: 1 })
  huge = Format.f64.unpack(Float { bits: F64.max_value().bits() })
  var total = Total()
  total.add(huge.times(huge))
  total.add(tiny.times(tiny))
  total.add(huge.times(Exact { ..huge, mantissa: -huge.mantissa }))
  expect total.grains() == big.Integer.from_int(1)
}
