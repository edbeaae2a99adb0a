import random
import ./helpers { from_hardware }

fn double(word: Str) -> F64 { F64.from_bits(read_input(:f64, word).bits) }

test "decimals, Fortran exponents, hex floats and bits" {
  expect double(each("12", "+12.", "1.2e1", "1.2D+01", "0x1.8p3", "0XCP0", "0x.0C00p+8")) == 12.0
  expect double("0x4028000000000000") == 12.0
  expect double("0x0.0000000000001p-1022") == 5e-324
  expect double("-0x1.fffffffffffffp+1023") == -F64.max_value()
  expect read_input(:f64, each("-0", "-0x0p+0", "-1e-999")).bits == u64(1) << 63
  expect read_input(:f32, each("0.1", "0x3DCCCCCD", "0x1.99999ap-4")).bits == 0x3dcccccd
}

test "an f32 is rounded once, and not by way of an f64" {
  expect read_input(:f32, "1.00000005960464477539062500001").bits == 0x3f800001
  expect read_input(:f32, "1.0000000596046448").bits == 0x3f800001
}

test "what isn't a finite float is refused, with the reason" {
  expect double(
    each("", "x", "1,5", "--1", "1e", "0x", "0xp1", "0x1p", "0x1.8", "0x1.2.3p0", "0xé")
  ) fails :not_a_number
  expect double("-0x4028000000000000") fails :not_a_number
  expect double(each("1e309", "1D999", "0x1p1024", "0x1p9223372036854775807")) fails :too_large
  expect read_input(:f32, each("1e39", "0x1p128")) fails :too_large
  expect double(
    each("0x1p-1075", "0x1.00000000000008p0", "0x1.1p-9223372036854775808")
  ) fails :too_precise
  expect double("0x1.00000000000000000000000000000000001p0") fails :too_precise
  expect double("0x3dcccccd") fails :wrong_bit_count
  expect read_input(:f32, "0x4028000000000000") fails :wrong_bit_count
  expect double(each("inf", "-Infinity", "NaN", "0x7ff0000000000000")) fails :not_finite
}

test "a result may have overflowed" {
  expect read_result(:f32, "-inf").value.bits == 0xff800000
  expect Format.f64.is_nan(read_result(:f64, "-nan").value)
}

test "a result's digits must be a float's" {
  expect read_result(:f32, "0.30000000000000004") fails :too_precise
  expect read_result(:f64, each("0.100000000000000011", "1e-999")) fails :too_precise
  expect read_result(
    :f64,
    each("0.10000000000000001", "0.1000000000000000055511", "1.00000000000000010000e-1"),
  ) == Reported { value: from_hardware(:f64, 0.1), precision: :full }
  expect read_result(:f64, "0.0100").few_digits() == 3
  expect read_result(:f64, "1e23").few_digits() == 1
}

test "a result reads back however it was printed" (format: Format, seed: u32) {
  var rng = random.new(seed)
  x = helpers.awkward_float(format, edit rng, 0, -format.unit_exponent)
  wide = helpers.to_hardware(format, x)
  shortest = if format == :f32 { "{F32(wide)}" } else { "{wide}" }
  for word in [shortest, show.number(format, x), show.bits(format, x)] {
    expect read_result(format, word).value == x
  }
}

test "no word causes a panic" (format: Format, prefix: Bool, word: Text) {
  _ = read_result(format, if prefix { "0x{word}p1" } else { word }) catch _ { return }
}
