// The calculation's inputs: a line with one number for each term of a sum, or with two factors for
// each term of a dot product.
import ./digits
import ./exact { Exact }
import ./float { Float, Format }
import ./number

pub data Factors { left: Float, right: Float }

// `addends` has what an unfused machine adds for each term: the number, or the rounded product.
// `factors` is empty in a plain sum. `most_digits` is the most significant digits that any decimal
// was written with.
pub type Terms {
  pub readonly format: Format,
  pub readonly addends: List<Float> = [],
  pub readonly factors: List<Factors> = [],
  pub readonly most_digits: Size = 0,
}
  claim @factors.is_empty() or @factors.size == @addends.size
  claim if @factors.is_empty() {
    every term in @addends { @format.is_finite(term) }
  }
  claim every index, pair in @factors {
    @addends[index] == @format.ieee_multiply(pair.left, pair.right)
  }

pub type BadLine =
  | not_text
  | too_many_numbers
  | mixed_counts
  | bad_number(word: Text, problem: number.Problem)

BadLine is Shown {
  fn text(self) -> Text {
    match self {
      :not_text => "it isn't text"
      :too_many_numbers => "expected one term, or two factors"
      :mixed_counts => "every line needs as many numbers as the first"
      :bad_number(word, problem) => "\"{word}\" {problem.message}"
    }
  }
}

pub fn Terms.new(format: Format) -> Terms { Terms { format } }

pub fn Terms.count(self) -> Size { @addends.size }

pub fn Terms.is_dot_product(self) -> Bool { not @factors.is_empty() }

pub fn Terms.kind(self) -> Str {
  if @is_dot_product() { "dot product" } else { "sum" }
}

// Whether the inputs are the same, bit for bit and in order, however they were written.
pub fn Terms.has_same_floats(self, other: Terms) -> Bool {
  @format == other.format and @addends == other.addends and @factors == other.factors
}

// Returns a term's value before any rounding.
pub fn Terms.exact(self, index: Int) -> Exact {
  claim result.worth() == @worth(index)

  if not @is_dot_product() { return @format.unpack(@addends[index]) }
  @format.product(@factors[index].left, @factors[index].right)
}

// A term's exact value, in grains.
pub spec fn Terms.worth(self, index: Int) -> Int {
  if @factors.get(index) is some(pair) { return @format.product_worth(pair.left, pair.right) }
  if @addends.get(index) is some(addend) { @format.worth(addend) } else { 0 }
}

// The exact total of the first `end` terms, in grains.
pub spec fn Terms.total_before(self, end: Int) -> Int {
  if end <= 0 or end > @count() { 0 } else { @total_before(end - 1) + @worth(end - 1) }
}

pub fn Terms.add_line(edit self, line: [u8]) {
  text = without_comment(line).utf8() else fail BadLine.not_text
  var words = text.words()
  first = words.next() else return
  second = words.next()
  if words.next() is not none { fail BadLine.too_many_numbers }
  if @count() > 0 and @is_dot_product() != (second is not none) { fail BadLine.mixed_counts }

  left = read(@format, first)
  if second is some(word) {
    right = read(@format, word)
    @factors.push(Factors { left, right })
    @addends.push(@format.multiply(left, right).result)
  } else {
    @addends.push(left)
  }

  @most_digits = max(@most_digits, digits.count_in_input(first))
  if second is some(word) {
    @most_digits = max(@most_digits, digits.count_in_input(word))
  }
}

// A # starts a comment only if it starts a word. Any other word that has one is refused here, since
// what follows it could pass for too many numbers, as in "0.5# one half".
fn without_comment(line: [u8]) -> [u8] {
  // The line is only ever cut between words, and at a #.
  claim if succeeds { result.is_prefix_of(line) }
  claim if succeeds and result.size < line.size {
    line[result.size] == '#' and (result.is_empty() or line[result.size - 1].is_space())
  }

  at = line.find('#') else return line
  if at == 0 or line[at - 1].is_space() { return line[..at] }

  word = line.words().first_where(each => each.has('#')) else panic("a # is in some word")
  fail BadLine.bad_number(word.utf8_lossy(), :not_a_number)
}

fn read(format: Format, word: Str) -> Float {
  number.read_input(format, word) catch problem { fail BadLine.bad_number(word, problem) }
}
