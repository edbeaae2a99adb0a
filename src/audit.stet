// Replays one scheme while recording every rounding error.
import big
import ./exact { Exact }
import ./float { Float, Rounded }
import ./replay { Machine }
import ./scheme { Scheme }
import ./terms { Terms }
import ./total { Total }

// Which terms are in a running total: `count` of those from `first` to `last`, counting from 0.
pub data Span { count: Int, first: Int, last: Int }

// An addition that was rounded. `lost` is its exact answer minus its result, to at least 120 bits.
pub data Loss { left: Span, right: Span, result: Float, lost: Exact }

pub type Overflow = product(index: Int) | addition(left: Span, right: Span)

// The amounts are in grains. `worst` has the largest losses, with the earlier first in a tie.
pub data Audit {
  result: Float,
  lost_in_additions: big.Integer,
  lost_in_products: big.Integer,
  rounded_additions: Size,
  worst: List<Loss>,
  first_overflow: Overflow?,
}

data Partial { value: Float, span: Span }

type Recorder {
  terms: read Terms,
  is_fused: Bool,
  additions: Total,
  products: Total,
  worst: Worst,
  first_overflow: Overflow? = none,
}

Recorder is Machine {
  fn zero(self) -> Partial {
    Partial { value: float.zero, span: Span { count: 0, first: 0, last: 0 } }
  }

  fn add_term(edit self, sum: Partial, index: Int) -> Partial {
    format = @terms.format
    rounded = if @is_fused {
      format.multiply_add(@terms.factors[index].left, @terms.factors[index].right, sum.value)
    } else {
      format.add(sum.value, @addend(index))
    }

    @record(sum.span, Span { count: 1, first: index, last: index }, rounded)
  }

  fn add(edit self, left: Partial, right: Partial) -> Partial {
    @record(left.span, right.span, @terms.format.add(left.value, right.value))
  }
}

// Returns what an unfused machine adds for a term, and records the rounding of its product.
fn Recorder.addend(edit self, index: Int) -> Float {
  if not @terms.is_dot_product() { return @terms.addends[index] }

  product = @terms.format.multiply(@terms.factors[index].left, @terms.factors[index].right)
  @products.add(product.error.head)
  @products.add(product.error.tail)
  @note_overflow(product.result, :product(index))
  product.result
}

fn Recorder.record(edit self, left: Span, right: Span, rounded: Rounded) -> Partial {
  @additions.add(rounded.error.head)
  @additions.add(rounded.error.tail)
  @note_overflow(rounded.result, :addition(left, right))

  lost = exact.align(rounded.error.head, rounded.error.tail).rounded_to_odd()
  if lost.mantissa != 0 {
    @worst.offer(Loss { left, right, result: rounded.result, lost })
  }

  Partial { value: rounded.result, span: joined(left, right) }
}

fn Recorder.note_overflow(edit self, value: Float, place: Overflow) {
  if @first_overflow is none and not @terms.format.is_finite(value) { @first_overflow = place }
}

fn joined(a: Span, b: Span) -> Span {
  if a.count == 0 { return b }
  if b.count == 0 { return a }
  Span { count: a.count + b.count, first: min(a.first, b.first), last: max(a.last, b.last) }
}

// Keeps the `limit` largest losses. It gathers up to twice as many between sorts, and `cutoff` is
// the rank that a loss has to beat to be worth gathering.
type Worst { limit: Size, offered: Size = 0, losses: List<Loss> = [], cutoff: (Int, i128)? = none }

// A larger loss has a lower rank, whatever its sign.
fn rank(lost: Exact) -> (Int, i128) {
  magnitude = lost.mantissa.abs()
  (-lost.top(), -(magnitude << (127 - exact.bit_width(magnitude))))
}

fn Worst.offer(edit self, loss: Loss) {
  @offered += 1
  if @cutoff is some(cutoff) and rank(loss.lost) >= cutoff { return }

  @losses.push(loss)
  if @losses.size > 2 * @limit {
    @trim()
    @cutoff = @losses.last().map(last => rank(last.lost))
  }
}

fn Worst.trim(edit self) {
  @losses.sort_by(loss => rank(loss.lost))
  @losses.truncate(@limit)
}

pub fn exact_total(terms: Terms) -> big.Integer {
  var sum = Total()
  for index in 0..terms.count() { sum.add(terms.exact(index)) }
  sum.grains()
}

// Replays the scheme, and keeps the `top` additions that lost the most.
pub fn run(terms: Terms, scheme: Scheme, top: Size) -> Audit {
  var recorder = Recorder {
    terms,
    is_fused: scheme.is_fused,
    additions: Total(),
    products: Total(),
    worst: Worst { limit: top },
  }

  sum = replay.run(edit recorder, scheme, terms.count())
  recorder.worst.trim()
  Audit {
    result: sum.value,
    lost_in_additions: recorder.additions.grains(),
    lost_in_products: recorder.products.grains(),
    rounded_additions: recorder.worst.offered,
    worst: recorder.worst.losses,
    first_overflow: recorder.first_overflow,
  }
}
