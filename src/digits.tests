import random
import ./helpers
import ./number { read_result }

fn bare_digits(word: Str) -> Text { significant_part(word).replace(".", "").trim_chars("0") }

type Places = Int where 1 <= it <= 25
type Padding = Int where 0 <= it <= 25

test "a result that lost bits in printing gets a warning, unless it's another float in full" (
  format: Format,
  seed: u32,
  places: Places,
  padding: Padding,
) {
  var rng = random.new(seed)
  x = helpers.awkward_float(format, edit rng, 0, 60)
  word = helpers.to_hardware(format, x).to_fixed(places) + "0".repeat(padding)
  reported = read_result(format, word)
  if reported.value != x and reported.few_digits() is none {
    expect format.magnitude_bits(reported.value) != 0
    expect bare_digits(word) == bare_digits(show.number(format, reported.value))
  }
}

test "a result is short of digits just when it has fewer than the type needs" {
  expect read_result(:f64, "0.6000000000000001").few_digits() == 16
  expect read_result(:f64, "0.60000000000000009").few_digits() is none
  expect read_result(:f32, "0.60000002").few_digits() == 8
  expect read_result(:f32, "0.600000024").few_digits() is none
}

test "zeros at the end count as digits just when they're the float's own" {
  expect read_result(:f64, each("0.50000000000000000", "5.0000000000000000e-01")).few_digits()
    is none
  expect read_result(:f64, each("0.10000000000000000", "100000000000000000000000")).few_digits()
    == 1
  expect read_result(:f64, "7.1688879379971500").few_digits() is none
  expect read_result(:f32, "0.123456700").few_digits() == 7
  expect read_result(:f64, each("0", "-0.000000", "0.00000000000000000000")).few_digits() == 0
}

test "an input's digits run from its first that isn't 0 to its last, without the exponent" {
  expect count_in_input(each("102", "-0.0010200", "+10.2e123", "001020000.", "1.02D-11", ".102E5"))
    == 3
  expect count_in_input(each("0", "-0.000e15", "0x1.234567p12", "-0X123P1", "0x4028123456789012"))
    == 0
}
