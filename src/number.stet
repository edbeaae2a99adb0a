// Reads a float that's written in decimal, as a C hex float such as 0x1.8p3, or as its bits.
import ./exact { Exact }
import ./float { Float, Format }
import ./show
import ./total

pub table Problem | message: Str {
  not_a_number    | "isn't a number"
  too_large       | "is too large for the type"
  too_precise     | "isn't a value of the type, so check --type"
  wrong_bit_count | "needs 8 hex digits to be an f32's bits, or 16 to be an f64's, so check --type"
  not_finite      | "isn't finite, so the sum has no exact total"
}

// How much of a float was written. A `short` decimal has too few digits to be sure that it names
// just one float, and the last of them counts units of 10^last_place.
pub type Precision = full | short(digits: Size, last_place: Int) | decimal_zero

// A machine's answer.
pub data Reported { value: Float, precision: Precision }

// Returns how many significant digits the answer had, if that's too few.
pub fn Reported.few_digits(self) -> Size? {
  match @precision {
    :full => none
    :short(digits, _) => digits
    :decimal_zero => 0
  }
}

// Reads a term or a factor. A decimal becomes the nearest float, as it did in the user's program.
pub fn read_input(format: Format, word: Str) -> Float {
  claim if succeeds { format.is_finite(result) }

  value = read(format, word)
  if not format.is_finite(value) { fail Problem.not_finite }
  value
}

// Counts a decimal input's digits, from its first that isn't 0 to its last. A hex float or a
// float's bits has none.
pub fn input_digits(word: Str) -> Size {
  var seen = 0, count = 0
  for c in word.bytes {
    if c.is_letter() { break }  // This starts the exponent, or is the x of 0x.
    if c is '1'..='9' {
      seen += 1
      count = seen
    } else if c == '0' and seen > 0 {
      seen += 1
    }
  }

  count
}

// Reads a machine's answer. A decimal that no float would be printed as is refused, since a match
// with the nearest float would ignore the digits that differ.
pub fn read_result(format: Format, word: Str) -> Reported {
  value = read(format, word)
  if is_hex(word) or not format.is_finite(value) { return Reported { value, precision: :full } }

  digits = significant_digits(word)
  if digits.is_empty() { return Reported { value, precision: :decimal_zero } }

  printed = rounded_to(format.unpack(value), digits) else fail Problem.too_precise
  count = unpadded_size(format, value, digits)
  if count >= format.digits { return Reported { value, precision: :full } }
  Reported { value, precision: :short(count, printed.exponent + 1 - count) }
}

// Counts a decimal's significant digits. Zeros at the end count only if they're the float's own,
// since a printer may have put them in place of the digits that it cut.
fn unpadded_size(format: Format, value: Float, significant: Str) -> Size {
  digits = show.without_end_zeros(significant)
  grains = total.grains_of(format.unpack(value))
  own = show.leading_digits(grains, min(significant.size, format.digits), :half_even)
  if own.digits == digits { significant.size } else { digits.size }
}

fn read(format: Format, word: Str) -> Float {
  if is_hex(word) {
    return if word.has('p') or word.has('P') {
      read_hex(format, word)
    } else {
      read_bits(format, word)
    }
  }

  if nearest(format, word) is some(value) { return value }

  if word.bytes.to_inf_or_nan() is some(special) {
    value = if special.is_nan() { format.nan() } else { format.infinity() }
    return format.with_sign(value, word.starts_with("-"))
  }

  // Fortran writes a double's exponent with a D.
  decimal = word.lower_ascii().replace("d", "e")
  nearest(format, decimal)
    else fail if is_decimal(decimal) { Problem.too_large } else { Problem.not_a_number }
}

fn nearest(format: Format, decimal: Str) -> Float? {
  match format {
    :f32 => Float { bits: (try decimal.to_f32()).bits() }
    :f64 => Float { bits: (try decimal.to_float()).bits() }
  }
}

// With every digit changed to 0, a decimal can only fail to be read because of its form.
fn is_decimal(word: Str) -> Bool {
  zeroed = word.bytes.map(c => if c.is_digit() { u8('0') } else { c })
  zeroed.utf8()?.to_float() is not none
}

fn unsigned(word: Str) -> Str { word.strip_prefix("-") else word.trim_prefix("+") }

fn is_hex(word: Str) -> Bool {
  unsigned(word).starts_with("0x") or unsigned(word).starts_with("0X")
}

fn is_hex_digits(text: Str) -> Bool {
  not text.is_empty() and text.bytes.all(c => c.to_digit(16) is not none)
}

fn read_bits(format: Format, word: Str) -> Float {
  digits = word[2..]
  if not word.starts_with("0") or not is_hex_digits(digits) { fail Problem.not_a_number }
  if digits.size != format.width / 4 { fail Problem.wrong_bit_count }
  Float { bits: hex_value(digits) }
}

fn hex_value(digits: Str) -> u64 {
  var value = u64(0)
  for c in digits.bytes {
    value = (value << 4) | u64(c.to_digit(16) else panic("it's a hex digit"))
  }

  value
}

// A hex float is exact, so one that would need rounding was made in another format.
fn read_hex(format: Format, word: Str) -> Float {
  lower = unsigned(word)[2..].lower_ascii()
  (body, some(power)) = lower.cut('p') else fail Problem.not_a_number
  (whole, fraction) = body.cut('.')
  all = whole + (fraction else "")
  scale = power.to_int() else fail Problem.not_a_number
  if not is_hex_digits(all) { fail Problem.not_a_number }

  significant = all.trim_chars("0")
  if significant.is_empty() { return format.with_sign(float.zero, word.starts_with("-")) }

  exponent = i128(scale) + 4 * (whole.size - show.without_end_zeros(all).size)
  if exponent > -format.unit_exponent { fail Problem.too_large }
  if significant.size > 16 or exponent < 2 * format.unit_exponent { fail Problem.too_precise }

  (value, lost) = format.round(Exact { mantissa: hex_value(significant), exponent: Int(exponent) })
  if not format.is_finite(value) { fail Problem.too_large }
  if lost != 0 { fail Problem.too_precise }
  format.with_sign(value, word.starts_with("-"))
}

// Returns a decimal's digits from its first that isn't 0.
fn significant_digits(decimal: Str) -> Text {
  var digits = ""
  for c in decimal.bytes {
    if c.is_letter() { break }
    if c.is_digit() and (c != '0' or not digits.is_empty()) { digits.push(c) }
  }

  digits
}

// Returns the value, rounded to these digits, or none if it has others. Printers differ in how they
// round the last digit, and some pad with zeros after it.
fn rounded_to(value: Exact, significant: Str) -> show.Digits? {
  digits = show.without_end_zeros(significant)
  grains = total.grains_of(value)
  for way in [Round.down, Round.up] {
    rounded = show.leading_digits(grains, digits.size, way)
    if rounded.digits == digits { return rounded }
  }

  none
}
