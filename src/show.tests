import random
import ./helpers { from_hardware }

fn shown(x: F64, count: Int) -> Text {
  amount(helpers.float_units(:f64, from_hardware(:f64, x)), count)
}

test "amounts look as they do from C's %g" {
  expect shown(0.0, 3) == "0"
  expect shown(0.1, 17) == "0.10000000000000001"
  expect shown(-1234.5, 6) == "-1234.5"
  expect shown(1200.0, 4) == "1200"
  expect shown(1200.0, 3) == "1.2e+03"
  expect shown(0.00012, 3) == "0.00012"
  expect shown(0.000012, 3) == "1.2e-05"
  expect shown(999.5, 3) == "1e+03"
  expect shown(0.125, 2) == "0.12"
  expect shown(5e-324, 3) == "4.94e-324"
  expect amount(big.Integer.from_int(-1), 3) == "-2.44e-647"
}

test "zeros, infinities, NaN and bits" {
  expect [0.0, -0.0, F64.infinity(), -F64.infinity(), F64.nan()]
      .map(x => number(:f32, from_hardware(:f32, x)))
      .join(" ")
    == "0 -0 inf -inf nan"
  expect bits(:f32, Float { bits: 1 }) == "0x00000001"
  expect bits(:f64, from_hardware(:f64, -2.0)) == "0xc000000000000000"
}

test "a float's digits name that float" (format: Format, seed: u32) {
  var rng = random.new(seed)
  x = helpers.awkward_float(format, edit rng, 0, -format.unit_exponent)
  text = number(format, x)
  read = if format == :f32 { text.to_f32().map(small => F64(small)) } else { text.to_float() }
  expect read.map(value => from_hardware(format, value)) == x
}
