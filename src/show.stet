// Writes exact amounts, floats and tables as text.
import big
import unicode { Align }
import ./exact { grain_exponent }
import ./float { Float, Format }
import ./total

// The number d.ddd… × 10^exponent, without its sign or its trailing zeros.
pub data Digits { digits: Text, exponent: Int }

// Returns the first `count` significant digits of an amount in grains.
pub fn leading_digits(grains: big.Integer, count: Int, rounding: Round) -> Digits {
  require count >= 1

  if grains.is_zero() { return Digits { digits: "", exponent: 0 } }

  // 2^-k is 5^k / 10^k, so this has all of the amount's digits.
  all = grains.abs().mul(big.Integer.from_int(5).pow(-grain_exponent))
  dropped = max(all.decimal().size - count, 0)
  kept = all.div_rounded(big.Integer.from_int(10).pow(dropped), rounding)
    else panic("a power of ten isn't zero")
  text = kept.decimal()
  Digits { digits: without_end_zeros(text), exponent: text.size - 1 + dropped + grain_exponent }
}

pub fn without_end_zeros(digits: Str) -> Str {
  last = digits.bytes.find_last_where(digit => digit != '0') else return ""
  digits[..last + 1]
}

// Writes an amount in grains to `count` significant digits, as C's %g does.
pub fn amount(grains: big.Integer, count: Int) -> Text {
  if grains.is_zero() { return "0" }

  Digits { digits, exponent } = leading_digits(grains, count, :half_even)
  sign = if grains.negative { "-" } else { "" }
  if exponent < -4 or exponent >= count {
    exponent_sign = if exponent < 0 { "-" } else { "+" }
    "{sign}{with_point(digits, 1)}e{exponent_sign}{exponent.abs().zero_pad(2)}"
  } else if exponent < 0 {
    "{sign}0.{"0".repeat(-exponent - 1)}{digits}"
  } else {
    "{sign}{with_point(digits, exponent + 1)}"
  }
}

fn with_point(digits: Str, whole_count: Int) -> Text {
  if digits.size <= whole_count { return digits.pad_end(whole_count, '0') }
  "{digits[..whole_count]}.{digits[whole_count..]}"
}

const error_digits = 4

// Writes a rounding error in grains, with a sign unless it's zero.
pub fn error(grains: big.Integer) -> Text {
  (if grains.sign() > 0 { "+" } else { "" }) + amount(grains, error_digits)
}

// Writes a float with enough digits to tell it from every other.
pub fn number(format: Format, x: Float) -> Text {
  if format.is_nan(x) { return "nan" }

  sign = if format.is_negative(x) { "-" } else { "" }
  if not format.is_finite(x) { return "{sign}inf" }
  sign + amount(total.grains_of(format.unpack(x)).abs(), format.digits)
}

pub fn bits(format: Format, x: Float) -> Text { "0x{x.bits.hex(format.width / 4)}" }

pub fn indented_table(rows: [List<Text>], alignments: [Align]) -> Text {
  unicode.format_table(rows, alignments).lines().map(line => "  {line.trim_end()}\n").join("")
}
