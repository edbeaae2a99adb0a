// The additions that were rounded, and which of them lost the most.
import big
import ./exact { Aligned }
import ./float { Float }
import ./total

// Which terms are in a running total: `count` of those from `first` to `last`, counting from 0.
pub data Span { count: Int, first: Int, last: Int }

// An addition that was rounded. `lost` is its exact answer minus its result.
pub data Loss { left: Span, right: Span, result: Float, lost: Aligned }

pub spec fn Loss.size(self) -> Int {
  opaque

  @lost.worth().abs()
}

// Whether `table` has the `limit` largest of all the losses, largest first, and `rest` has the
// others.
pub spec fn are_largest(table: [Loss], rest: [Loss], all: [Loss], limit: Int) -> Bool {
  is_permutation(table + rest, all)
    and table.size == min(limit, all.size)
    and outweighs(table, rest)
    and is_descending(table)
}

spec fn is_descending(losses: [Loss]) -> Bool {
  every later in 0..losses.size {
    every earlier in 0..later { losses[earlier].size() >= losses[later].size() }
  }
}

spec fn outweighs(kept: [Loss], others: [Loss]) -> Bool {
  every loss in kept {
    every other in others { loss.size() >= other.size() }
  }
}

// Keeps the `limit` largest losses. It gathers up to twice as many between sorts, and `cutoff` is
// what a loss has to beat to be worth gathering. The last two fields are for the proof.
pub type Worst {
  pub readonly limit: Size,
  pub readonly count: Size = 0,
  losses: List<Loss> = [],
  cutoff: Loss? = none,
  pub readonly offered: ProofOnly<List<Loss>> = proof_only([]),
  dropped: ProofOnly<List<Loss>> = proof_only([]),
}
  claim @count == @offered.size and is_permutation(@losses + @dropped, @offered)
  claim if @cutoff is some(cutoff) {
    @losses.size >= @limit
      and (every loss in @losses { loss.size() >= cutoff.size() })
      and (every loss in @dropped { loss.size() <= cutoff.size() })
  } else {
    @dropped.is_empty()
  }

pub fn Worst.new(limit: Size) -> Worst { Worst { limit } }

pub fn Worst.offer(edit self, loss: Loss) {
  claim @offered == old @offered + [loss]

  @count += 1
  @offered = proof_only(@offered + [loss])
  if @cutoff is some(cutoff) and not is_larger(loss.lost, cutoff.lost) {
    @dropped = proof_only(@dropped + [loss])
    return
  }

  @losses.push(loss)
  if @losses.size > 2 * @limit {
    @losses = largest_first(@losses)
    @cutoff = @losses[max(@limit - 1, 0)]
    @dropped = proof_only(@dropped + @losses[@limit..])
    @losses.truncate(@limit)
  }
}

// Returns the largest losses, with the earlier first in a tie, and for proofs, the others.
pub fn Worst.finish(self) -> (List<Loss>, ProofOnly<List<Loss>>) {
  claim are_largest(result.0, result.1, @offered, @limit)

  var table = largest_first(@losses)
  spec rest = @dropped + table[min(@limit, table.size)..]
  table.truncate(@limit)
  (table, proof_only(rest))
}

fn largest_first(losses: [Loss]) -> List<Loss> {
  claim is_permutation(result, losses) and is_descending(result)

  var sized = losses.map(loss => Sized { loss, size: total.grains_in(loss.lost).abs() })
  prove every each in sized { each.size.value() == each.loss.size() }
  prove sized.map(each => each.loss) == losses
  sized.sort_with((a, b) => a.size.compare(b.size) > 0)
  sized.map(each => each.loss)
}

data Sized { loss: Loss, size: big.Integer }

// Compares two amounts exactly, whatever their signs. Few losses are long enough to have a tail.
pub fn is_larger(a: Aligned, b: Aligned) -> Bool {
  claim result == (a.worth().abs() > b.worth().abs())

  if a.tail.mantissa == 0 and b.tail.mantissa == 0 { return a.head.is_larger_than(b.head) }
  total.grains_in(a).abs().compare(total.grains_in(b).abs()) > 0
}
