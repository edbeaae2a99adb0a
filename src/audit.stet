// Replays one scheme while recording every rounding error.
import big
import ./exact
import ./float { Float, Format, Rounded }
import ./ideal { Ideal }
import ./loss { Loss, Span, Worst }
import ./replay { Machine }
import ./scheme { Scheme }
import ./terms { Terms }
import ./total { Total }

pub type Overflow = product(index: Int) | addition(left: Span, right: Span)

// The amounts are in grains. `worst` has the largest losses, with the earlier first in a tie. For
// proofs, `losses` has every rounded addition's, and `left_out` has those that aren't in `worst`.
pub data Audit {
  result: Float,
  lost_in_additions: big.Integer,
  lost_in_products: big.Integer,
  rounded_additions: Size,
  worst: List<Loss>,
  first_overflow: Overflow?,
  losses: ProofOnly<List<Loss>>,
  left_out: ProofOnly<List<Loss>>,
}

// A running total, and the terms that are in it. `overflows` is for the proof. If the value is an
// infinity or a NaN, it's how many of the operations that led to it were logged as overflows.
data Partial { value: Float, span: Span, overflows: ProofOnly<OverflowTally> }

type Recorder { terms: read Terms, is_fused: Bool }

// The last two fields are for the proof. `spilled` is what went missing because of the overflows.
type Ledger {
  additions: Total,
  products: Total,
  worst: Worst,
  first_overflow: Overflow? = none,
  overflows: ProofOnly<OverflowTally> = proof_only(OverflowTally { count: 0 }),
  spilled: ProofOnly<Grains> = proof_only(Grains { count: 0 }),
}
  claim @additions.worth() == @worst.offered.sum(each => each.lost.worth())
  claim @overflows.count >= 0 and (@first_overflow is none) == (@overflows.count == 0)
  claim @first_overflow is not none or @spilled.count == 0

spec data Grains { count: Int }
spec data OverflowTally { count: Int }

fn Partial.of(value: Float, span: Span) -> Partial {
  Partial { value, span, overflows: proof_only(OverflowTally { count: 0 }) }
}

spec fn Partial.overflow_count(self, format: Format) -> Int {
  if format.is_finite(@value) { 0 } else { max(@overflows.count, 1) }
}

spec fn Ledger.lost(self) -> Int { @additions.worth() + @products.worth() + @spilled.count }

Recorder is Machine {
  spec fn worth(self, sum: Partial) -> Int { @terms.format.worth(sum.value) }
  spec fn lost(self, log: Ledger) -> Int { log.lost() }
  spec fn total_before(self, index: Int) -> Int { @terms.total_before(index) }
  spec fn ideal(self) -> Ideal { Ideal { terms: @terms, is_fused: @is_fused } }
  spec fn value(self, sum: Partial) -> Float { sum.value }
  spec fn overflows_behind(self, sum: Partial) -> Int { sum.overflow_count(@terms.format) }
  spec fn overflows_logged(self, log: Ledger) -> Int { log.overflows.count }

  fn zero(self) -> Partial { Partial.of(float.zero, Span { count: 0, first: 0, last: 0 }) }

  fn add_term(self, edit log: Ledger, sum: Partial, index: Int) -> Partial {
    term = Span { count: 1, first: index, last: index }
    if not @is_fused {
      addend = Partial.of(@addend(edit log, index), term)
      return @add(edit log, sum, addend)
    }

    factors = @terms.factors[index]
    rounded = @terms.format.multiply_add(factors.left, factors.right, sum.value)
    spec answer = Grains { count: @worth(sum) + @terms.worth(index) }
    log.record_addition(@terms.format, sum.span, term, rounded, proof_only(answer))
    spec overflows = OverflowTally { count: @overflows_behind(sum) + 1 }
    Partial {
      value: rounded.result,
      span: joined(sum.span, term),
      overflows: proof_only(overflows),
    }
  }

  fn add(self, edit log: Ledger, left: Partial, right: Partial) -> Partial {
    rounded = @terms.format.add(left.value, right.value)
    spec answer = Grains { count: @worth(left) + @worth(right) }
    log.record_addition(@terms.format, left.span, right.span, rounded, proof_only(answer))
    spec overflows = OverflowTally { count: @overflows_behind(left) + @overflows_behind(right) + 1 }
    span = joined(left.span, right.span)
    Partial { value: rounded.result, span, overflows: proof_only(overflows) }
  }
}

// Returns what an unfused machine adds for a term, and records the rounding of its product.
fn Recorder.addend(self, edit log: Ledger, index: Int) -> Float {
  claim @terms.format.worth(result) + log.lost() == @terms.worth(index) + (old log).lost()

  if not @terms.is_dot_product() { return @terms.addends[index] }

  product = @terms.format.multiply(@terms.factors[index].left, @terms.factors[index].right)
  if @terms.format.is_finite(product.result) {
    log.products.add(product.error.head)
    log.products.add(product.error.tail)
  } else {
    spec spilled = Grains { count: @terms.worth(index) - @terms.format.worth(product.result) }

    log.record_overflow(:product(index), proof_only(spilled))
  }

  product.result
}

fn Ledger.record_addition(
  edit self,
  format: Format,
  left: Span,
  right: Span,
  rounded: Rounded,
  answer: ProofOnly<Grains>,
) {
  proved require format.accounts_for(rounded, answer.count)
  claim format.worth(rounded.result) + @lost() == answer.count + old @lost()
  claim @overflows.count == old @overflows.count + Int(not format.is_finite(rounded.result))

  // An addition that was rounded is offered to the table, with just what it lost. No other is.
  spec error = answer.count - format.worth(rounded.result)
  claim if format.is_finite(rounded.result) and error != 0 {
    @worst.offered.last() is some(last)
      and @worst.offered == old @worst.offered + [last]
      and (last.left, last.right, last.result) == (left, right, rounded.result)
      and last.lost.worth() == error
  } else {
    @worst.offered == old @worst.offered
  }

  if format.is_finite(rounded.result) {
    @additions.add(rounded.error.head)
    @additions.add(rounded.error.tail)
    lost = exact.align(rounded.error.head, rounded.error.tail)
    if loss.is_larger(lost, exact.nothing) {
      @worst.offer(Loss { left, right, result: rounded.result, lost })
    }
  } else {
    spec spilled = Grains { count: answer.count - format.worth(rounded.result) }
    @record_overflow(:addition(left, right), proof_only(spilled))
  }
}

fn Ledger.record_overflow(edit self, place: Overflow, spilled: ProofOnly<Grains>) {
  if @first_overflow is none { @first_overflow = place }
  @overflows = proof_only(OverflowTally { count: @overflows.count + 1 })
  @spilled = proof_only(Grains { count: @spilled.count + spilled.count })
}

fn joined(a: Span, b: Span) -> Span {
  if a.count == 0 { return b }
  if b.count == 0 { return a }
  Span { count: a.count + b.count, first: min(a.first, b.first), last: max(a.last, b.last) }
}

pub fn exact_total(terms: Terms) -> big.Integer {
  claim result.value() == terms.total_before(terms.count())

  var sum = Total()
  for index in 0..terms.count() { sum.add(terms.exact(index)) }

  sum.grains()
}

// Replays the scheme, and keeps the `top` additions that lost the most.
pub fn run(terms: Terms, scheme: Scheme, top: Size) -> Audit {
  // It's the same result as the search's, which has the same claim.
  claim result.result == ideal.result_of(terms, scheme)

  // An overflow is recorded just when the result is an infinity or a NaN.
  claim (result.first_overflow is none) == terms.format.is_finite(result.result)

  // Barring overflow, the result plus the recorded errors equals the exact total.
  claim if result.first_overflow is none {
    terms.format.worth(result.result)
        + result.lost_in_additions.value()
        + result.lost_in_products.value()
      == terms.total_before(terms.count())
  }

  // The table has the largest of the losses that went into the total.
  claim result.lost_in_additions.value() == result.losses.sum(each => each.lost.worth())
  claim result.rounded_additions == result.losses.size
  claim loss.are_largest(result.worst, result.left_out, result.losses, top)

  var log = Ledger { additions: Total(), products: Total(), worst: Worst(top) }
  sum = Recorder { terms, is_fused: scheme.is_fused }.run(edit log, scheme, terms.count())
  (worst, left_out) = log.worst.finish()
  Audit {
    result: sum.value,
    lost_in_additions: log.additions.grains(),
    lost_in_products: log.products.grains(),
    rounded_additions: log.worst.count,
    worst,
    first_overflow: log.first_overflow,
    losses: log.worst.offered,
    left_out,
  }
}
