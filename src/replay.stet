// Goes through a scheme's additions in order, and has a machine carry each one out. The search and
// the audit share this code, so they can't disagree about what a scheme does.
import ./scheme { Fold, Lanes, Order, Scheme, Threads, Tree }

// A machine that accounts for its rounding says what its sums, its log and its terms are worth. If
// none of its steps loses anything without logging it, then nor does any scheme. That holds
// whatever the terms are worth, so every scheme adds each term exactly once.
pub trait Machine {
  type Sum: Plain  // A running total.
  type Log         // What the machine writes down as it goes.

  spec worth(self, _sum: Self.Sum) -> Int { 0 }
  spec lost(self, _log: Self.Log) -> Int { 0 }
  spec total_before(self, _index: Int) -> Int { 0 }

  zero(self) -> Self.Sum
    claim @worth(result) == 0

  add_term(self, edit log: Self.Log, sum: Self.Sum, index: Int) -> Self.Sum
    claim @worth(result) + @lost(log)
      == @worth(sum) + @total_before(index + 1) - @total_before(index) + @lost(old log)

  add(self, edit log: Self.Log, left: Self.Sum, right: Self.Sum) -> Self.Sum
    claim @worth(result) + @lost(log) == @worth(left) + @worth(right) + @lost(old log)
}

// The exact total of the terms in start..end.
pub spec fn Machine.total(self, start: Int, end: Int) -> Int {
  @total_before(end) - @total_before(start)
}

// What one running total, or several, and the log are worth together.
pub spec fn Machine.held(self, log: Self.Log, sum: Self.Sum) -> Int { @worth(sum) + @lost(log) }

spec fn Machine.all_held(self, log: Self.Log, sums: [Self.Sum]) -> Int {
  sums.sum(sum => @worth(sum)) + @lost(log)
}

const block_size = 128
const block_lanes = Lanes { count: 8, fold: :pairs, leftovers: :scalar }

// Adds up the first `count` terms. Whether to fuse is left to the machine.
pub fn Machine.run(self, edit log: Self.Log, scheme: Scheme, count: Size) -> Self.Sum {
  claim @held(log, result) == @lost(old log) + @total(0, count)

  threads = scheme.threads else return @run_order(edit log, scheme.order, 0, count)

  var sums = List<Self.Sum>(), start = 0
  for thread in 0..threads.count {
    invariant @all_held(log, sums) == @lost(old log) + @total(0, start)
    invariant if thread == threads.count { start == count }

    end = share_end(threads, thread, count)
    sums.push(@run_order(edit log, scheme.order, start, end))
    start = end
  }

  @fold(edit log, sums, threads.fold)
}

fn share_end(threads: Threads, thread: Int, count: Size) -> Int {
  finished = thread + 1
  if finished == threads.count { return count }

  share = count / threads.count
  match threads.split {
    :even => finished * share + min(finished, count % threads.count)
    :floor => finished * share
    :ceil => min(finished * count.ceil_div(threads.count), count)
  }
}

fn Machine.run_order(self, edit log: Self.Log, order: Order, start: Int, end: Int) -> Self.Sum {
  require 0 <= start <= end
  claim @held(log, result) == @lost(old log) + @total(start, end)

  match order {
    :sequential => @add_forward(edit log, @zero(), start, end)
    :backward => @run_backward(edit log, start, end)
    :pairwise(tree) => @run_pairwise(edit log, tree, start, end)
    :lanes(lanes) => @run_lanes(edit log, lanes, start, end)
  }
}

fn Machine.add_forward(
  self,
  edit log: Self.Log,
  first: Self.Sum,
  start: Int,
  end: Int,
) -> Self.Sum {
  require start <= end
  claim @held(log, result) == @held(old log, first) + @total(start, end)

  var sum = first
  for index in start..end { sum = @add_term(edit log, sum, index) }

  sum
}

fn Machine.run_backward(self, edit log: Self.Log, start: Int, end: Int) -> Self.Sum {
  require start <= end
  claim @held(log, result) == @lost(old log) + @total(start, end)

  var sum = @zero()
  for index in reverse start..end { sum = @add_term(edit log, sum, index) }

  sum
}

fn Machine.run_pairwise(self, edit log: Self.Log, tree: Tree, start: Int, end: Int) -> Self.Sum {
  require 0 <= start <= end
  claim @held(log, result) == @lost(old log) + @total(start, end)

  size = end - start
  if tree == :blocked and size <= block_size {
    return @run_lanes(edit log, block_lanes, start, end)
  }

  if size <= 2 { return @add_forward(edit log, @zero(), start, end) }

  middle = start + left_size(tree, size)
  left = @run_pairwise(edit log, tree, start, middle)
  right = @run_pairwise(edit log, tree, middle, end)
  @add(edit log, left, right)
}

fn left_size(tree: Tree, size: Size) -> Int {
  match tree {
    :topdown => size / 2
    :bottomup => 1 << (u64(size - 1).bit_width() - 1)
    :blocked => size / 2 - size / 2 % block_lanes.count
  }
}

fn Machine.run_lanes(self, edit log: Self.Log, lanes: Lanes, start: Int, end: Int) -> Self.Sum {
  require 0 <= start <= end
  claim @held(log, result) == @lost(old log) + @total(start, end)

  var sums = List.filled(lanes.count, @zero()), next = start
  while end - next >= sums.size {
    @add_round(edit log, edit sums, next, sums.size)
    next += sums.size
  }

  if lanes.leftovers == :narrow { @halve(edit log, edit sums) }
  last_round = match lanes.leftovers {
    :scalar => 0
    :masked => end - next
    :narrow => if end - next >= sums.size { sums.size } else { 0 }
  }

  @add_round(edit log, edit sums, next, last_round)
  folded = @fold(edit log, sums, lanes.fold)
  @add_forward(edit log, folded, next + last_round, end)
}

// Adds one term to each of the first `count` lanes.
inline fn Machine.add_round(
  self,
  edit log: Self.Log,
  edit sums: [Self.Sum],
  start: Int,
  count: Size,
) {
  claim @all_held(log, sums) == @all_held(old log, old sums) + @total(start, start + count)

  for lane in 0..count { sums[lane] = @add_term(edit log, sums[lane], start + lane) }
}

fn Machine.fold(self, edit log: Self.Log, take parts: List<Self.Sum>, how: Fold) -> Self.Sum {
  claim @held(log, result) == @all_held(old log, old parts)

  var sums = parts
  while sums.size > 1 {
    invariant @all_held(log, sums) == @all_held(old log, old parts)

    match how {
      :serial => @join_all(edit log, edit sums)
      :pairs => @join_neighbors(edit log, edit sums)
      :halves => @halve(edit log, edit sums)
    }
  }

  sums[0]
}

fn Machine.join_all(self, edit log: Self.Log, edit sums: List<Self.Sum>) {
  claim @all_held(log, sums) == @all_held(old log, old sums)

  var sum = sums[0]
  for index in 1..sums.size {
    invariant @held(log, sum) == @all_held(old log, sums[..index])

    sum = @add(edit log, sum, sums[index])
  }

  sums = [sum]
}

fn Machine.join_neighbors(self, edit log: Self.Log, edit sums: List<Self.Sum>) {
  claim @all_held(log, sums) == @all_held(old log, old sums)

  var joined = List<Self.Sum>()
  for pair in 0..sums.size / 2 {
    invariant @all_held(log, joined) == @all_held(old log, sums[..2 * pair])

    joined.push(@add(edit log, sums[2 * pair], sums[2 * pair + 1]))
  }

  if sums.size % 2 == 1 { joined.push(sums[sums.size - 1]) }
  sums = joined
}

// Adds the upper half onto the lower, which keeps the middle one if there is one.
fn Machine.halve(self, edit log: Self.Log, edit sums: List<Self.Sum>) {
  claim @all_held(log, sums) == @all_held(old log, old sums)

  upper = sums.split_off(sums.size - sums.size / 2)
  for index, sum in upper { sums[index] = @add(edit log, sums[index], sum) }
}
