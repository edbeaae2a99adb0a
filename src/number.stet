// Reads a float that's written in decimal, as a C hex float such as 0x1.8p3, or as its bits.
import ./digits { Precision }
import ./exact { Exact }
import ./float { Float, Format }
import ./show

pub table Problem | message: Str {
  not_a_number    | "isn't a number"
  too_large       | "is too large for the type"
  too_precise     | "isn't a value of the type, so check --type"
  wrong_bit_count | "needs 8 hex digits to be an f32's bits, or 16 to be an f64's, so check --type"
  not_finite      | "isn't finite, so the sum has no exact total"
}

// A machine's answer.
pub data Reported { value: Float, precision: Precision }

// Returns how many significant digits the answer had, if that's too few.
pub fn Reported.few_digits(self) -> Size? {
  match @precision {
    :full => none
    :short(digits, _) => digits
    :decimal_zero => 0
  }
}

// Reads a term or a factor. A decimal becomes the nearest float, as it did in the user's program.
pub fn read_input(format: Format, word: Str) -> Float {
  claim if succeeds { format.is_finite(result) }

  value = read(format, word)
  if not format.is_finite(value) { fail Problem.not_finite }
  value
}

// Reads a machine's answer. A decimal that no float would be printed as is refused, since a match
// with the nearest float would ignore the digits that differ.
pub fn read_result(format: Format, word: Str) -> Reported {
  value = read(format, word)
  if is_hex(word) or not format.is_finite(value) { return Reported { value, precision: :full } }

  precision = digits.precision_of(format, value, word) catch _ { fail Problem.too_precise }
  Reported { value, precision }
}

fn read(format: Format, word: Str) -> Float {
  if is_hex(word) {
    return if word.has('p') or word.has('P') {
      read_hex(format, word)
    } else {
      read_bits(format, word)
    }
  }

  if nearest(format, word) is some(value) { return value }

  if word.bytes.to_inf_or_nan() is some(special) {
    value = if special.is_nan() { format.nan() } else { format.infinity() }
    return format.with_sign(value, word.starts_with("-"))
  }

  // Fortran writes a double's exponent with a D.
  decimal = word.lower_ascii().replace("d", "e")
  nearest(format, decimal)
    else fail if is_decimal(decimal) { Problem.too_large } else { Problem.not_a_number }
}

fn nearest(format: Format, decimal: Str) -> Float? {
  match format {
    :f32 => Float { bits: (try decimal.to_f32()).bits() }
    :f64 => Float { bits: (try decimal.to_float()).bits() }
  }
}

// With every digit changed to 0, a decimal can only fail to be read because of its form.
fn is_decimal(word: Str) -> Bool {
  zeroed = word.bytes.map(c => if c.is_digit() { u8('0') } else { c })
  zeroed.utf8()?.to_float() is not none
}

fn unsigned(word: Str) -> Str { word.strip_prefix("-") else word.trim_prefix("+") }

fn is_hex(word: Str) -> Bool {
  unsigned(word).starts_with("0x") or unsigned(word).starts_with("0X")
}

fn is_hex_digits(text: Str) -> Bool {
  not text.is_empty() and text.bytes.all(c => c.to_digit(16) is not none)
}

fn read_bits(format: Format, word: Str) -> Float {
  digits = word[2..]
  if not word.starts_with("0") or not is_hex_digits(digits) { fail Problem.not_a_number }
  if digits.size != format.width / 4 { fail Problem.wrong_bit_count }
  Float { bits: hex_value(digits) }
}

fn hex_value(digits: Str) -> u64 {
  var value = u64(0)
  for c in digits.bytes {
    value = (value << 4) | u64(c.to_digit(16) else panic("it's a hex digit"))
  }

  value
}

// A hex float is exact, so one that would need rounding was made in another format.
fn read_hex(format: Format, word: Str) -> Float {
  lower = unsigned(word)[2..].lower_ascii()
  (body, some(power)) = lower.cut('p') else fail Problem.not_a_number
  (whole, fraction) = body.cut('.')
  all = whole + (fraction else "")
  scale = power.to_int() else fail Problem.not_a_number
  if not is_hex_digits(all) { fail Problem.not_a_number }

  significant = all.trim_chars("0")
  if significant.is_empty() { return format.with_sign(float.zero, word.starts_with("-")) }

  exponent = i128(scale) + 4 * (whole.size - show.without_end_zeros(all).size)
  if exponent > -format.unit_exponent { fail Problem.too_large }
  if significant.size > 16 or exponent < 2 * format.unit_exponent { fail Problem.too_precise }

  (value, lost) = format.round(Exact { mantissa: hex_value(significant), exponent: Int(exponent) })
  if not format.is_finite(value) { fail Problem.too_large }
  if lost != 0 { fail Problem.too_precise }
  format.with_sign(value, word.starts_with("-"))
}
