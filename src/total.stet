// Adds up floats, products and rounding errors with no loss. A total comes out as a big integer
// that counts grains.
import big
import ./exact { Exact, grain_exponent }

// The exponent of the largest product's last bit.
const max_exponent = 1942

// `columns[i]` counts units of 2^i grains. Carries are left until the end, so adding takes two
// steps whatever the exponent. A column grows by less than 2^64 at a time, so it can't fill up.
pub type Total { columns: List<i128> }

pub fn Total.new() -> Total {
  Total { columns: List.filled(max_exponent - grain_exponent + 65, i128(0)) }
}

pub fn Total.add(edit self, x: Exact) {
  column = x.exponent - grain_exponent
  high = x.mantissa >> 64
  @columns[column] += x.mantissa - (high << 64)
  @columns[column + 64] += high
}

pub fn Total.grains(self) -> big.Integer {
  var sum = big.Integer.from_int(0)
  for column, count in @columns {
    if count != 0 { sum = sum.add(big.Integer.from_i128(count).shl(column)) }
  }

  sum
}

pub fn grains_of(x: Exact) -> big.Integer {
  big.Integer.from_i128(x.mantissa).shl(x.exponent - grain_exponent)
}
