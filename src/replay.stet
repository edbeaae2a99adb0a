// Goes through a scheme's additions in order, and has a machine carry each one out. The search and
// the audit share this code, so they can't disagree about what a scheme does.
import ./scheme { Fold, Lanes, Order, Scheme, Threads, Tree }

pub trait Machine {
  // A running total.
  type Sum: Plain

  zero(self) -> Self.Sum
  add_term(edit self, sum: Self.Sum, index: Int) -> Self.Sum
  add(edit self, left: Self.Sum, right: Self.Sum) -> Self.Sum
}

const block_size = 128
const block_lanes = Lanes { count: 8, fold: :pairs, leftovers: :scalar }

// Adds up the first `count` terms. Whether to fuse is left to the machine.
pub fn run<M: Machine>(edit machine: M, scheme: Scheme, count: Size) -> M.Sum {
  threads = scheme.threads else return run_order(edit machine, scheme.order, 0, count)

  var sums = List<M.Sum>()
  for thread in 0..threads.count {
    start = share_start(threads, thread, count)
    sums.push(run_order(edit machine, scheme.order, start, share_start(threads, thread + 1, count)))
  }

  fold(edit machine, sums, threads.fold)
}

fn share_start(threads: Threads, thread: Int, count: Size) -> Int {
  if thread == threads.count { return count }

  share = count / threads.count
  match threads.split {
    :even => thread * share + min(thread, count % threads.count)
    :floor => thread * share
    :ceil => min(thread * count.ceil_div(threads.count), count)
  }
}

fn run_order<M: Machine>(edit machine: M, order: Order, start: Int, end: Int) -> M.Sum {
  match order {
    :sequential => add_forward(edit machine, machine.zero(), start, end)
    :backward => run_backward(edit machine, start, end)
    :pairwise(tree) => run_pairwise(edit machine, tree, start, end)
    :lanes(lanes) => run_lanes(edit machine, lanes, start, end)
  }
}

fn add_forward<M: Machine>(edit machine: M, first: M.Sum, start: Int, end: Int) -> M.Sum {
  var sum = first
  for index in start..end { sum = machine.add_term(sum, index) }
  sum
}

fn run_backward<M: Machine>(edit machine: M, start: Int, end: Int) -> M.Sum {
  var sum = machine.zero()
  for index in reverse start..end { sum = machine.add_term(sum, index) }
  sum
}

fn run_pairwise<M: Machine>(edit machine: M, tree: Tree, start: Int, end: Int) -> M.Sum {
  size = end - start
  if tree == :blocked and size <= block_size {
    return run_lanes(edit machine, block_lanes, start, end)
  }

  if size <= 2 { return add_forward(edit machine, machine.zero(), start, end) }

  middle = start + left_size(tree, size)
  left = run_pairwise(edit machine, tree, start, middle)
  right = run_pairwise(edit machine, tree, middle, end)
  machine.add(left, right)
}

fn left_size(tree: Tree, size: Size) -> Int {
  match tree {
    :topdown => size / 2
    :bottomup => 1 << (u64(size - 1).bit_width() - 1)
    :blocked => size / 2 - size / 2 % block_lanes.count
  }
}

fn run_lanes<M: Machine>(edit machine: M, lanes: Lanes, start: Int, end: Int) -> M.Sum {
  var sums = List.filled(lanes.count, machine.zero()), next = start
  while end - next >= sums.size {
    add_round(edit machine, edit sums, next, sums.size)
    next += sums.size
  }

  if lanes.leftovers == :narrow { halve(edit machine, edit sums) }
  last_round = match lanes.leftovers {
    :scalar => 0
    :masked => end - next
    :narrow => if end - next >= sums.size { sums.size } else { 0 }
  }

  add_round(edit machine, edit sums, next, last_round)
  folded = fold(edit machine, sums, lanes.fold)
  add_forward(edit machine, folded, next + last_round, end)
}

// Adds one term to each of the first `count` lanes.
inline fn add_round<M: Machine>(edit machine: M, edit sums: [M.Sum], start: Int, count: Int) {
  for lane in 0..count { sums[lane] = machine.add_term(sums[lane], start + lane) }
}

fn fold<M: Machine>(edit machine: M, take parts: List<M.Sum>, how: Fold) -> M.Sum {
  var sums = parts
  while sums.size > 1 {
    match how {
      :serial => join_all(edit machine, edit sums)
      :pairs => join_neighbors(edit machine, edit sums)
      :halves => halve(edit machine, edit sums)
    }
  }

  sums[0]
}

fn join_all<M: Machine>(edit machine: M, edit sums: List<M.Sum>) {
  var sum = sums[0]
  for index in 1..sums.size { sum = machine.add(sum, sums[index]) }
  sums = [sum]
}

fn join_neighbors<M: Machine>(edit machine: M, edit sums: List<M.Sum>) {
  var joined = List<M.Sum>()
  for pair in 0..sums.size / 2 { joined.push(machine.add(sums[2 * pair], sums[2 * pair + 1])) }
  if sums.size % 2 == 1 { joined.push(sums[sums.size - 1]) }
  sums = joined
}

// Adds the upper half onto the lower, which keeps the middle one if there is one.
fn halve<M: Machine>(edit machine: M, edit sums: List<M.Sum>) {
  kept = sums.size - sums.size / 2
  for upper in kept..sums.size {
    sums[upper - kept] = machine.add(sums[upper - kept], sums[upper])
  }

  sums.truncate(kept)
}
