import random
import ./helpers { from_hardware, terms_of }

test "one column is a sum, and comments and blank lines are skipped" {
  terms = terms_of(:f64, "# a header\n\n 1.5 # first\n\t-2\n")
  expect terms.addends == [from_hardware(:f64, 1.5), from_hardware(:f64, -2.0)]
  expect not terms.is_dot_product()
}

test "two columns are a dot product, whose products may overflow" {
  terms = terms_of(:f32, "3 0.5\n1e30\t-1e30")
  expect terms.addends == [from_hardware(:f32, 1.5), from_hardware(:f32, -F64.infinity())]
  expect terms.is_dot_product()
}

test "a bad line is refused" {
  expect terms_of(:f64, each("1\n2 3", "1 2\n3")) fails :mixed_counts
  expect terms_of(:f64, "1 2 3") fails :too_many_numbers
  expect terms_of(:f64, "1 nan") fails :bad_number("nan", :not_finite)

  var terms = Terms(:f64)
  terms.add_line([u8('#'), 0xff])
  expect terms.add_line([u8('1'), 0xff]) fails :not_text
}

test "the most digits may be on any line, and in either factor, but not in a comment" {
  text = each("1.25\n1", "1\n1.25 # 123456", "1.25 1\n1 1", "1 1\n0x1.2345p0 1.25")
  expect terms_of(:f64, text).most_digits == 3
}

test "a word with a # inside it isn't a number, whatever comes after it" {
  word = each("1.#INF", "-1.#IND", "1.#QNAN", "0.5#half", "0.5#")
  text = each("", "1\n", "1 2\n", "1 2\n3 ") + word + each("", " # a note", " one half")
  expect terms_of(:f64, text) fails :bad_number(word, :not_a_number)
}

test "a line is read as its whole words, up to one that starts with #, or else refused" (
  seed: u32,
) {
  var rng = random.new(seed)
  pieces = [
    "", "1", "-1.", "0.5", "2e1", "3D0", "0x1p3", "0x4028000000000000", "INF", "4 ", " 5", "#",
  ]
  for byte in 0..128 {
    before = pieces[rng.below(pieces.size)]
    after = pieces[rng.below(pieces.size)]
    line = "{["", "6 "][rng.below(2)]}{before}{Char(u8(byte))}{after}"
    words = line.words().list()
    numbers = words[..words.find_where(word => word.starts_with("#")) else words.size]
    expected = numbers.filter_map(word => read_or_none(word))
    var terms = Terms(:f64)
    if numbers.size > 2 or expected.size < numbers.size {
      expect terms.add_line(line) fails _
    } else {
      terms.add_line(line)
      factors = terms.factors.flat_map(pair => [pair.left, pair.right])
      expect expected == if terms.is_dot_product() { factors } else { terms.addends }
    }
  }
}

fn read_or_none(word: Str) -> Float? {
  read(:f64, word) catch _ { return none }
}

test "no word is read as just the number that it starts with" {
  start = each("1", "-1.", "0.5", "2e1", "3D0", "0x1p3", "0x4028000000000000")
  for byte in 0..256 {
    if u8(byte).is_space() or u8(byte).is_digit() or byte == '.' { continue }
    for rest in ["", "INF"] {
      expect terms_of(:f64, "{start}{Char(u8(byte))}{rest}") fails :bad_number(_, _)
    }
  }
}
