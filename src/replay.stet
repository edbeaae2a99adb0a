// Goes through a scheme's additions in order, and has a machine carry each one out. The search and
// the audit share this code, so they can't disagree about what a scheme does.
import ./float { Float }
import ./ideal { Ideal }
import ./scheme { Fold, Lanes, Order, Scheme, Threads, Tree }
import ./terms { Terms }

// A machine that accounts for its rounding says what its sums, its log and its terms are worth. If
// none of its steps loses anything without logging it, then nor does any scheme. That holds
// whatever the terms are worth, so every scheme adds each term exactly once.
//
// It also says which ideal machine it stands for. If each of its steps gives that one's bits, then
// so does every scheme. Likewise, the overflows in its log are just those that led to its result.
pub trait Machine {
  type Sum: Plain  // A running total.
  type Log         // What the machine writes down as it goes.

  spec worth(self, _sum: Self.Sum) -> Int { 0 }
  spec lost(self, _log: Self.Log) -> Int { 0 }
  spec total_before(self, _index: Int) -> Int { 0 }

  spec ideal(self) -> Ideal { Ideal { terms: Terms(:f64), is_fused: false } }
  spec value(self, _sum: Self.Sum) -> Float { float.zero }

  spec overflows_behind(self, _sum: Self.Sum) -> Int { 0 }
  spec overflows_logged(self, _log: Self.Log) -> Int { 0 }

  zero(self) -> Self.Sum
    claim @value(result) == float.zero
    claim @worth(result) == 0
    claim @overflows_behind(result) == 0

  add_term(self, edit log: Self.Log, sum: Self.Sum, index: Int) -> Self.Sum
    claim @value(result) == @ideal().add_term(@value(sum), index)
    claim @worth(result) + @lost(log)
      == @worth(sum) + @total_before(index + 1) - @total_before(index) + @lost(old log)
    claim @overflows_behind(result) - @overflows_logged(log)
      == @overflows_behind(sum) - @overflows_logged(old log)

  add(self, edit log: Self.Log, left: Self.Sum, right: Self.Sum) -> Self.Sum
    claim @value(result) == @ideal().add(@value(left), @value(right))
    claim @worth(result) + @lost(log) == @worth(left) + @worth(right) + @lost(old log)
    claim @overflows_behind(result) - @overflows_logged(log)
      == @overflows_behind(left) + @overflows_behind(right) - @overflows_logged(old log)
}

// The exact total of the terms in start..end.
pub spec fn Machine.total(self, start: Int, end: Int) -> Int {
  @total_before(end) - @total_before(start)
}

// What one running total, or several, and the log are worth together.
pub spec fn Machine.held(self, log: Self.Log, sum: Self.Sum) -> Int { @worth(sum) + @lost(log) }

spec fn Machine.all_held(self, log: Self.Log, sums: [Self.Sum]) -> Int {
  sums.sum(sum => @worth(sum)) + @lost(log)
}

// The overflows behind one running total, or several, less those in the log.
pub spec fn Machine.unlogged(self, log: Self.Log, sum: Self.Sum) -> Int {
  @overflows_behind(sum) - @overflows_logged(log)
}

spec fn Machine.all_unlogged(self, log: Self.Log, sums: [Self.Sum]) -> Int {
  sums.sum(sum => @overflows_behind(sum)) - @overflows_logged(log)
}

spec fn Machine.values(self, sums: [Self.Sum]) -> [Float] { sums.map(sum => @value(sum)) }

const block_size = 128
const block_lanes = Lanes { count: 8, fold: :pairs, leftovers: :scalar }

// Adds up the first `count` terms. Whether to fuse is left to the machine.
pub fn Machine.run(self, edit log: Self.Log, scheme: Scheme, count: Size) -> Self.Sum {
  claim @value(result) == @ideal().run(scheme, count)
  claim @held(log, result) == @lost(old log) + @total(0, count)
  claim @unlogged(log, result) == -@overflows_logged(old log)

  threads = scheme.threads else return @run_order(edit log, scheme.order, 0, count)

  var sums = List<Self.Sum>(), start = 0
  for thread in 0..threads.count {
    invariant @all_held(log, sums) == @lost(old log) + @total(0, start)
    invariant @all_unlogged(log, sums) == -@overflows_logged(old log)
    invariant start == ideal.terms_before(threads, thread, count)
    invariant @values(sums)
      == range_list(0, thread).map(each => @ideal().share(scheme.order, threads, each, count))

    end = share_end(threads, thread, count)
    sums.push(@run_order(edit log, scheme.order, start, end))
    start = end
  }

  @fold(edit log, sums, threads.fold)
}

fn share_end(threads: Threads, thread: Int, count: Size) -> Int {
  claim if 0 <= thread < threads.count { result == ideal.terms_before(threads, thread + 1, count) }

  finished = thread + 1
  if finished == threads.count { return count }

  share = count / threads.count
  match threads.split {
    :even => finished * share + min(finished, count % threads.count)
    :floor => finished * share
    :ceil => min(finished * count.ceil_div(threads.count), count)
  }
}

fn Machine.run_order(self, edit log: Self.Log, order: Order, start: Int, end: Int) -> Self.Sum {
  require 0 <= start <= end
  claim @value(result) == @ideal().in_order(order, start, end)
  claim @held(log, result) == @lost(old log) + @total(start, end)
  claim @unlogged(log, result) == -@overflows_logged(old log)

  match order {
    :sequential => @add_forward(edit log, @zero(), start, end)
    :backward => @run_backward(edit log, start, end)
    :pairwise(tree) => @run_pairwise(edit log, tree, start, end)
    :lanes(lanes) => @run_lanes(edit log, lanes, start, end)
  }
}

fn Machine.add_forward(
  self,
  edit log: Self.Log,
  first: Self.Sum,
  start: Int,
  end: Int,
) -> Self.Sum {
  require start <= end
  claim @value(result) == @ideal().forward(@value(first), start, end)
  claim @held(log, result) == @held(old log, first) + @total(start, end)
  claim @unlogged(log, result) == @unlogged(old log, first)

  var sum = first
  for index in start..end { sum = @add_term(edit log, sum, index) }

  sum
}

fn Machine.run_backward(self, edit log: Self.Log, start: Int, end: Int) -> Self.Sum {
  require start <= end
  claim @value(result) == @ideal().backward(start, end)
  claim @held(log, result) == @lost(old log) + @total(start, end)
  claim @unlogged(log, result) == -@overflows_logged(old log)

  var sum = @zero()
  for index in reverse start..end { sum = @add_term(edit log, sum, index) }

  sum
}

fn Machine.run_pairwise(self, edit log: Self.Log, tree: Tree, start: Int, end: Int) -> Self.Sum {
  require 0 <= start <= end
  claim @value(result) == @ideal().pairwise(tree, start, end)
  claim @held(log, result) == @lost(old log) + @total(start, end)
  claim @unlogged(log, result) == -@overflows_logged(old log)

  size = end - start
  if tree == :blocked and size <= block_size {
    return @run_lanes(edit log, block_lanes, start, end)
  }

  if size <= 2 { return @add_forward(edit log, @zero(), start, end) }

  middle = start + left_size(tree, size)
  left = @run_pairwise(edit log, tree, start, middle)
  right = @run_pairwise(edit log, tree, middle, end)
  @add(edit log, left, right)
}

fn left_size(tree: Tree, size: Size) -> Int {
  claim if size > 2 { result == ideal.cut(tree, size) }

  proof if size > 2 { power_below_is_top_bit(size, u64(size - 1).bit_width()) }
  match tree {
    :topdown => size / 2
    :bottomup => 1 << (u64(size - 1).bit_width() - 1)
    :blocked => size / 2 - size / 2 % block_lanes.count
  }
}

proof fn power_below_is_top_bit(size: Int, width: Int) {
  require width > 0, 1 << (width - 1) < size <= 1 << width
  decreases width
  claim ideal.power_of_two_below(size) == 1 << (width - 1)

  if width > 1 { power_below_is_top_bit((size + 1) / 2, width - 1) }
}

fn Machine.run_lanes(self, edit log: Self.Log, lanes: Lanes, start: Int, end: Int) -> Self.Sum {
  require 0 <= start <= end
  claim @value(result) == @ideal().in_lanes(lanes, start, end)
  claim @held(log, result) == @lost(old log) + @total(start, end)
  claim @unlogged(log, result) == -@overflows_logged(old log)

  var sums = List.filled(lanes.count, @zero()), next = start
  while end - next >= sums.size {
    invariant sums.size == lanes.count
      and start <= next <= end
      and (next - start) % lanes.count == 0
    invariant @values(sums) == @ideal().full_rounds(lanes.count, start, next)
    invariant @all_held(log, sums) == @lost(old log) + @total(start, next)
    invariant @all_unlogged(log, sums) == -@overflows_logged(old log)

    @add_round(edit log, edit sums, next, sums.size)
    next += sums.size
  }

  prove end - next == (end - start) % lanes.count
  if lanes.leftovers == :narrow { @halve(edit log, edit sums) }
  last_round = match lanes.leftovers {
    :scalar => 0
    :masked => end - next
    :narrow => if end - next >= sums.size { sums.size } else { 0 }
  }

  @add_round(edit log, edit sums, next, last_round)
  prove @all_held(log, sums) == @lost(old log) + @total(start, next + last_round)
  prove @all_unlogged(log, sums) == -@overflows_logged(old log)
  folded = @fold(edit log, sums, lanes.fold)
  @add_forward(edit log, folded, next + last_round, end)
}

// Adds one term to each of the first `count` lanes.
inline fn Machine.add_round(
  self,
  edit log: Self.Log,
  edit sums: [Self.Sum],
  start: Int,
  count: Size,
) {
  claim @values(sums) == @ideal().with_round(@values(old sums), start, count)
  claim @all_held(log, sums) == @all_held(old log, old sums) + @total(start, start + count)
  claim @all_unlogged(log, sums) == @all_unlogged(old log, old sums)

  for lane in 0..count { sums[lane] = @add_term(edit log, sums[lane], start + lane) }
}

fn Machine.fold(self, edit log: Self.Log, take parts: List<Self.Sum>, how: Fold) -> Self.Sum {
  claim @value(result) == @ideal().fold(@values(old parts), how)
  claim @held(log, result) == @all_held(old log, old parts)
  claim @unlogged(log, result) == @all_unlogged(old log, old parts)

  var sums = parts
  while sums.size > 1 {
    invariant @ideal().fold(@values(sums), how) == @ideal().fold(@values(old parts), how)
    invariant @all_held(log, sums) == @all_held(old log, old parts)
    invariant @all_unlogged(log, sums) == @all_unlogged(old log, old parts)

    match how {
      :serial => @join_all(edit log, edit sums)
      :pairs => @join_neighbors(edit log, edit sums)
      :halves => @halve(edit log, edit sums)
    }
  }

  sums[0]
}

fn Machine.join_all(self, edit log: Self.Log, edit sums: List<Self.Sum>) {
  claim @values(sums) == [@ideal().fold(@values(old sums), :serial)]
  claim @all_held(log, sums) == @all_held(old log, old sums)
  claim @all_unlogged(log, sums) == @all_unlogged(old log, old sums)

  var sum = sums[0]
  for index in 1..sums.size {
    invariant @value(sum) == @ideal().fold(@values(sums)[..index], :serial)
    invariant @held(log, sum) == @all_held(old log, sums[..index])
    invariant @unlogged(log, sum) == @all_unlogged(old log, sums[..index])

    sum = @add(edit log, sum, sums[index])
  }

  sums = [sum]
}

fn Machine.join_neighbors(self, edit log: Self.Log, edit sums: List<Self.Sum>) {
  claim @values(sums) == @ideal().paired(@values(old sums))
  claim @all_held(log, sums) == @all_held(old log, old sums)
  claim @all_unlogged(log, sums) == @all_unlogged(old log, old sums)

  var joined = List<Self.Sum>()
  for pair in 0..sums.size / 2 {
    invariant @values(joined) == @ideal().paired(@values(sums))[..pair]
    invariant @all_held(log, joined) == @all_held(old log, sums[..2 * pair])
    invariant @all_unlogged(log, joined) == @all_unlogged(old log, sums[..2 * pair])

    joined.push(@add(edit log, sums[2 * pair], sums[2 * pair + 1]))
  }

  if sums.size % 2 == 1 { joined.push(sums[sums.size - 1]) }
  sums = joined
}

// Adds the upper half onto the lower, which keeps the middle one if there is one.
fn Machine.halve(self, edit log: Self.Log, edit sums: List<Self.Sum>) {
  claim @values(sums) == @ideal().halved(@values(old sums))
  claim @all_held(log, sums) == @all_held(old log, old sums)
  claim @all_unlogged(log, sums) == @all_unlogged(old log, old sums)

  upper = sums.split_off(sums.size - sums.size / 2)
  for index, sum in upper { sums[index] = @add(edit log, sums[index], sum) }
}
