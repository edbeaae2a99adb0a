// The calculation's inputs: a line with one number for each term of a sum, or with two factors for
// each term of a dot product.
import ./digits
import ./exact { Exact }
import ./float { Float, Format }
import ./number

pub data Factors { left: Float, right: Float }

// `addends` has what an unfused machine adds for each term: the number, or the rounded product.
// `factors` is empty in a plain sum. `most_digits` is the most significant digits that any decimal
// was written with.
pub type Terms {
  pub readonly format: Format,
  pub readonly addends: List<Float> = [],
  pub readonly factors: List<Factors> = [],
  pub readonly most_digits: Size = 0,
}
  claim @factors.is_empty() or @factors.size == @addends.size
  claim if @factors.is_empty() {
    every term in @addends { @format.is_finite(term) }
  }
  claim every index, pair in @factors {
    @addends[index] == @format.ieee_multiply(pair.left, pair.right)
  }

pub type BadLine =
  | not_text
  | too_many_numbers
  | mixed_counts
  | bad_number(word: Text, problem: number.Problem)

BadLine is Shown {
  fn text(self) -> Text {
    match self {
      :not_text => "it isn't text"
      :too_many_numbers => "expected one term, or two factors"
      :mixed_counts => "every line needs as many numbers as the first"
      :bad_number(word, problem) => "\"{word}\" {problem.message}"
    }
  }
}

pub fn Terms.new(format: Format) -> Terms { Terms { format } }

pub fn Terms.count(self) -> Size { @addends.size }

pub fn Terms.is_dot_product(self) -> Bool { not @factors.is_empty() }

pub fn Terms.kind(self) -> Str {
  if @is_dot_product() { "dot product" } else { "sum" }
}

// Whether the inputs are the same, bit for bit and in order, however they were written.
pub fn Terms.has_same_floats(self, other: Terms) -> Bool {
  @format == other.format and @addends == other.addends and @factors == other.factors
}

// Returns a term's value before any rounding.
pub fn Terms.exact(self, index: Int) -> Exact {
  claim result.worth() == @worth(index)

  if not @is_dot_product() { return @format.unpack(@addends[index]) }
  @format.product(@factors[index].left, @factors[index].right)
}

// A term's exact value, in grains.
pub spec fn Terms.worth(self, index: Int) -> Int {
  if @factors.get(index) is some(pair) { return @format.product_worth(pair.left, pair.right) }
  if @addends.get(index) is some(addend) { @format.worth(addend) } else { 0 }
}

// The exact total of the first `end` terms, in grains.
pub spec fn Terms.total_before(self, end: Int) -> Int {
  if end <= 0 or end > @count() { 0 } else { @total_before(end - 1) + @worth(end - 1) }
}

pub fn Terms.add_line(edit self, line: [u8]) {
  content = without_comment(line)
  check_no_stray_hash(content)
  text = content.utf8() else fail BadLine.not_text
  var words = text.words()
  first = words.next() else return
  second = words.next() else return @add_number(first)
  if words.next() is not none { fail BadLine.too_many_numbers }
  @add_product(first, second)
}

fn Terms.add_number(edit self, word: Str) {
  if @is_dot_product() { fail BadLine.mixed_counts }

  @addends.push(read(@format, word))
  @most_digits = max(@most_digits, digits.count_in_input(word))
}

fn Terms.add_product(edit self, first: Str, second: Str) {
  if @count() > 0 and not @is_dot_product() { fail BadLine.mixed_counts }

  (left, right) = (read(@format, first), read(@format, second))
  @factors.push(Factors { left, right })
  @addends.push(@format.multiply(left, right).result)
  longer = max(digits.count_in_input(first), digits.count_in_input(second))
  @most_digits = max(@most_digits, longer)
}

// A # starts a comment only if it starts a word.
fn without_comment(line: [u8]) -> [u8] {
  // The line is only ever cut between words, and at a #.
  claim result.is_prefix_of(line)
  claim if result.size < line.size {
    line[result.size] == '#' and (result.is_empty() or line[result.size - 1].is_space())
  }

  for at in line.find_or_end('#')..line.size {
    if line[at] == '#' and (at == 0 or line[at - 1].is_space()) { return line[..at] }
  }

  line
}

// Refuses a word that has a # inside it. This comes before the words are counted, since what
// follows the # could pass for too many numbers, as in "0.5# one half".
fn check_no_stray_hash(content: [u8]) {
  if not content.has('#') { return }

  word = content.words().first_where(each => each.has('#')) else panic("a # is in some word")
  fail BadLine.bad_number(word.utf8_lossy(), :not_a_number)
}

fn read(format: Format, word: Str) -> Float {
  number.read_input(format, word) catch problem { fail BadLine.bad_number(word, problem) }
}
