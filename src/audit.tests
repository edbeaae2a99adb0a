import ./catalog
import ./float { Format }
import ./helpers { TermCount, aligned_units, float_units, from_hardware, terms_of }
import ./scheme { Lanes, Order }
import ./search

fn some_scheme(terms: Terms, choice: u16) -> Scheme {
  schemes = catalog.schemes(catalog.Shape.of(terms), catalog.Known {})
  schemes[choice % schemes.size]
}

test "the result plus the recorded errors is the exact total" (
  format: Format,
  seed: u32,
  count: TermCount,
  is_dot_product: Bool,
  choice: u16,
) {
  terms = helpers.awkward_terms(format, seed, count, is_dot_product)
  var expected = big.Integer.from_int(0)
  for index in 0..count {
    expected = expected.add(
      if is_dot_product {
        helpers.product_units(format, terms.factors[index].left, terms.factors[index].right)
      } else {
        float_units(format, terms.addends[index])
      }
    )
  }

  expect exact_total(terms) == expected

  scheme = some_scheme(terms, choice)
  audit = run(terms, scheme, 3)
  expect audit.result == search.result_of(terms, scheme)
  expect (audit.first_overflow is none) == format.is_finite(audit.result)
  if audit.first_overflow is none {
    errors = audit.lost_in_additions.add(audit.lost_in_products)
    expect float_units(format, audit.result).add(errors) == expected
  }
}

test "the table has the largest losses, largest first" (
  format: Format,
  seed: u32,
  count: TermCount,
  is_dot_product: Bool,
  choice: u16,
) {
  terms = helpers.awkward_terms(format, seed, count, is_dot_product)
  scheme = some_scheme(terms, choice)
  whole = run(terms, scheme, 1000)
  expect whole.worst.size == whole.rounded_additions

  sizes = whole.worst.map(loss => aligned_units(loss.lost).abs())
  for index in 1..sizes.size { expect sizes[index - 1].compare(sizes[index]) >= 0 }
  for top in [0, 1, 4] {
    expect run(terms, scheme, top).worst == whole.worst.first_items(top)
  }
}

test "each loss says where it happened, and ties keep their order" {
  audit = run(terms_of(:f64, "1e17\n1\n-3\n3\n-1e17"), Scheme { order: :sequential }, 5)
  expect audit.worst.map(loss => (loss.left.count, loss.right.first)) == [(2, 2), (3, 3), (1, 1)]
  expect audit.worst.map(loss => aligned_units(loss.lost))
    == [-3.0, 3.0, 1.0].map(lost => float_units(:f64, from_hardware(:f64, lost)))
}

test "fusing moves a product's error into its addition, and can avoid an overflow" {
  terms = terms_of(:f64, "0.1 0.1")
  plain = run(terms, Scheme { order: :sequential }, 5)
  fused = run(terms, Scheme { order: :sequential, is_fused: true }, 5)
  expect plain.worst.is_empty() and fused.lost_in_products.is_zero()
  expect fused.lost_in_additions == plain.lost_in_products and fused.worst.size == 1

  large = terms_of(:f64, "-1e308 1\n1e308 2")
  expect run(large, Scheme { order: :sequential }, 5).first_overflow == :product(1)
  expect run(large, Scheme { order: :sequential, is_fused: true }, 5).first_overflow is none
}

test "losses that differ only after hundreds of bits are still ranked by size" {
  // Both lanes lose the same rounding of 0.1 × -0.1, and also the tiny total that they had.
  terms = terms_of(:f64, "1e-300 1\n2e-300 1\n0.1 -0.1\n0.1 -0.1")
  order = Order.lanes(Lanes { count: 2, fold: :halves, leftovers: :scalar })
  expect run(terms, Scheme { order, is_fused: true }, 1).worst.map(loss => loss.right.first) == [3]
}
