// Counts a decimal's significant digits, to tell whether printing may have cut it short.
//
// Inputs and results differ only over zeros at the end. A result's count if they're its float's
// own, since 0.50000000000000000 has lost nothing. Finding that out takes big integers, which are
// too slow for millions of inputs, so an input's never count.
import big
import ./exact { grain_exponent }
import ./float { Float, Format }
import ./show
import ./total

// How much of a float was written. A `short` decimal has too few digits to be sure that it names
// just one float, and the last of them counts units of 10^last_place.
pub type Precision = full | short(digits: Size, last_place: Int) | decimal_zero

// A decimal has digits that its nearest float doesn't.
pub type WrongDigits {}

// Returns a number from its first digit that isn't 0 up to its exponent, with any point between.
// That's empty for a zero. It's also empty for a hex float or a float's bits, which stop at the x.
fn significant_part(word: Str) -> Str {
  end = word.bytes.find_where(c => c.is_letter()) else word.size
  start = word.bytes[..end].find_where(c => c is '1'..='9') else end
  word[start..end]
}

// Counts an input's digits, from its first that isn't 0 to its last.
pub fn count_in_input(word: Str) -> Size {
  part = significant_part(word).bytes
  last = part.find_last_where(c => c is '1'..='9') else return 0
  part[..last + 1].count(c => c.is_digit())
}

// Returns how much of a finite float was written in the decimal result that it was read from.
pub fn precision_of(format: Format, value: Float, decimal: Str) -> Precision {
  written = significant_part(decimal).replace(".", "")
  if written.is_empty() { return :decimal_zero }

  grains = total.grains_of(format.unpack(value))
  printed = check_rounds_to(grains, show.without_end_zeros(written))

  // Zeros that aren't the float's own may stand in place of digits that a printer cut.
  own = show.leading_digits(grains, min(written.size, format.digits), :half_even)
  count = if own.digits == printed.digits { written.size } else { printed.digits.size }
  if count >= format.digits { :full } else { :short(count, printed.exponent + 1 - count) }
}

// Fails unless the amount can be rounded to these digits, and returns them with their exponent.
// Printers differ in how they round the last one, so either way will do.
fn check_rounds_to(grains: big.Integer, digits: Str) -> show.Digits {
  for way in [Round.down, Round.up] {
    rounded = show.leading_digits(grains, digits.size, way)
    if rounded.digits == digits { return rounded }
  }

  fail WrongDigits {}
}

// Whether a gap, in grains, is less than one unit of a result's last significant digit.
pub spec fn is_below_last_digit(gap: Int, precision: Precision) -> Bool {
  one = big.power(2, -grain_exponent)
  match precision {
    :full => false
    :short(_, place) if place >= 0 => gap < one * big.power(10, place)
    :short(_, place) => gap * big.power(10, -place) < one
    :decimal_zero => true
  }
}

// Whether printing to this precision could account for a gap of this many grains.
pub fn Precision.could_hide(self, gap: big.Integer) -> Bool {
  claim result == is_below_last_digit(gap.value(), self)

  :short(_, place) = self else return self is :decimal_zero

  // A unit of the last digit is 10^place × 2^-grain_exponent grains, which is a fraction if the
  // place is negative. So gap < numerator / denominator is tested with both sides multiplied out.
  ten = big.Integer.from_int(10)
  numerator = ten.pow(max(place, 0)).shl(-grain_exponent)
  denominator = ten.pow(max(-place, 0))
  gap.mul(denominator).compare(numerator) < 0
}
