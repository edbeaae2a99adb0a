// Adds up floats, products and rounding errors with no loss. A total comes out as a big integer
// that counts grains.
import big
import ./exact { Aligned, Exact, grain_exponent }

// The exponent of the largest product's last bit.
const max_exponent = 1942

// `columns[i]` counts units of 2^i grains. Carries are left until the end, so adding takes two
// steps whatever the exponent. A column grows by less than 2^64 at a time, so it can't fill up.
pub type Total { columns: List<i128> }

pub spec fn Total.worth(self) -> Int { columns_worth(@columns, @columns.size) }

spec fn columns_worth(columns: [i128], end: Int) -> Int {
  if end <= 0 or end > columns.size { return 0 }
  columns_worth(columns, end - 1) + columns[end - 1] * (1 << (end - 1))
}

proof fn power_is_shift(n: Int) {
  require n >= 0
  claim big.power(2, n) == 1 << n

  if n > 0 { power_is_shift(n - 1) }
}

pub fn Total.new() -> Total {
  claim result.worth() == 0

  Total { columns: List.filled(max_exponent - grain_exponent + 65, i128(0)) }
}

pub fn Total.add(edit self, x: Exact) {
  claim @worth() == old @worth() + x.worth()

  column = x.exponent - grain_exponent
  high = x.mantissa >> 64
  @add_to_column(column, x.mantissa - (high << 64))
  @add_to_column(column + 64, high)
  proof shift_of_sum(column, 64)
}

fn Total.add_to_column(edit self, column: Int, count: i128) {
  require column >= 0
  claim @worth() == old @worth() + count * (1 << column)

  @columns[column] += count
}

pub fn Total.grains(self) -> big.Integer {
  claim result.value() == @worth()

  var sum = big.Integer.from_int(0)
  for column, count in @columns {
    proof power_is_shift(column)
    if count != 0 { sum = sum.add(big.Integer.from_i128(count).shl(column)) }
  }

  sum
}

pub fn grains_of(x: Exact) -> big.Integer {
  claim result.value() == x.worth()

  proof power_is_shift(x.exponent - grain_exponent)
  big.Integer.from_i128(x.mantissa).shl(x.exponent - grain_exponent)
}

pub fn grains_in(sum: Aligned) -> big.Integer {
  claim result.value() == sum.worth()

  grains_of(sum.head).add(grains_of(sum.tail))
}
