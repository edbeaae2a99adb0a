import ./helpers { from_hardware, terms_of }

test "one column is a sum, and comments and blank lines are skipped" {
  terms = terms_of(:f64, "# a header\n\n 1.5 # first\n\t-2\n")
  expect terms.addends == [from_hardware(:f64, 1.5), from_hardware(:f64, -2.0)]
  expect not terms.is_dot_product()
}

test "two columns are a dot product, whose products may overflow" {
  terms = terms_of(:f32, "3 0.5\n1e30\t-1e30")
  expect terms.addends == [from_hardware(:f32, 1.5), from_hardware(:f32, -F64.infinity())]
  expect terms.is_dot_product()
}

test "a bad line is refused" {
  expect terms_of(:f64, each("1\n2 3", "1 2\n3")) fails :mixed_counts
  expect terms_of(:f64, "1 2 3") fails :too_many_numbers
  expect terms_of(:f64, "1 nan") fails :bad_number("nan", :not_finite)

  var terms = Terms(:f64)
  terms.add_line([u8('#'), 0xff])
  expect terms.add_line([u8('1'), 0xff]) fails :not_text
}

test "the most digits may be on any line, and in either factor, but not in a comment" {
  text = each("1.25\n1", "1\n1.25 # 123456", "1.25 1\n1 1", "1 1\n0x1.2345p0 1.25")
  expect terms_of(:f64, text).most_digits == 3
}
