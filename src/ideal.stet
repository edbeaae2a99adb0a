// What each scheme gives on an IEEE 754 machine, as README.md describes it. The search and the
// audit are both proved against this, so it shares no code with them, and it's never run.
import ./float { Float }
import ./scheme { Fold, Lanes, Order, Scheme, Threads, Tree }
import ./terms { Terms }

pub spec data Ideal { terms: Terms, is_fused: Bool }

pub spec fn result_of(terms: Terms, scheme: Scheme) -> Float {
  Ideal { terms, is_fused: scheme.is_fused }.run(scheme, terms.count())
}

pub spec fn Ideal.add(self, left: Float, right: Float) -> Float {
  @terms.format.ieee_add(left, right)
}

pub spec fn Ideal.add_term(self, sum: Float, index: Int) -> Float {
  opaque

  if @terms.factors.get(index) is some(pair) {
    if @is_fused {
      return @terms.format.ieee_multiply_add(pair.left, pair.right, sum)
    }

    return @add(sum, @terms.format.ieee_multiply(pair.left, pair.right))
  }

  if @terms.addends.get(index) is some(term) { @add(sum, term) } else { sum }
}

pub spec fn Ideal.run(self, scheme: Scheme, count: Int) -> Float {
  threads = scheme.threads else return @in_order(scheme.order, 0, count)
  totals = range_list(0, threads.count).map(thread => @share(scheme.order, threads, thread, count))
  @fold(totals, threads.fold)
}

pub spec fn Ideal.share(self, order: Order, threads: Threads, thread: Int, count: Int) -> Float {
  @in_order(order, terms_before(threads, thread, count), terms_before(threads, thread + 1, count))
}

// How many of the terms go to the threads before this one.
pub spec fn terms_before(threads: Threads, thread: Int, count: Int) -> Int {
  if thread >= threads.count { return count }

  (share, extra) = (count / threads.count, count % threads.count)
  match threads.split {
    :even => thread * share + min(thread, extra)
    :floor => thread * share
    :ceil => min(thread * (if extra > 0 { share + 1 } else { share }), count)
  }
}

pub spec fn Ideal.in_order(self, order: Order, start: Int, end: Int) -> Float {
  opaque

  match order {
    :sequential => @forward(float.zero, start, end)
    :backward => @backward(start, end)
    :pairwise(tree) => @pairwise(tree, start, end)
    :lanes(lanes) => @in_lanes(lanes, start, end)
  }
}

pub spec fn Ideal.forward(self, first: Float, start: Int, end: Int) -> Float {
  decreases end - start

  if end <= start { first } else { @add_term(@forward(first, start, end - 1), end - 1) }
}

pub spec fn Ideal.backward(self, start: Int, end: Int) -> Float {
  decreases end - start

  if end <= start { float.zero } else { @add_term(@backward(start + 1, end), start) }
}

pub spec fn Ideal.pairwise(self, tree: Tree, start: Int, end: Int) -> Float {
  decreases end - start

  size = end - start
  if tree == :blocked and size <= 128 {
    return @in_lanes(Lanes { count: 8, fold: :pairs, leftovers: :scalar }, start, end)
  }

  if size <= 2 { return @forward(float.zero, start, end) }

  middle = start + cut(tree, size)
  @add(@pairwise(tree, start, middle), @pairwise(tree, middle, end))
}

pub spec fn cut(tree: Tree, size: Int) -> Int {
  match tree {
    :topdown => size / 2
    :bottomup => power_of_two_below(size)
    :blocked => size / 16 * 8
  }
}

pub spec fn power_of_two_below(size: Int) -> Int {
  decreases size
  claim if size >= 2 { 0 < result < size <= 2 * result }

  if size <= 2 { 1 } else { 2 * power_of_two_below((size + 1) / 2) }
}

pub spec fn Ideal.in_lanes(self, lanes: Lanes, start: Int, end: Int) -> Float {
  opaque

  left_over = (end - start) % lanes.count
  next = end - left_over
  sums = @full_rounds(lanes.count, start, next)
  half = @halved(sums)
  match lanes.leftovers {
    :scalar => @forward(@fold(sums, lanes.fold), next, end)
    :masked => @fold(@with_round(sums, next, left_over), lanes.fold)
    :narrow => if left_over < half.size {
      @forward(@fold(half, lanes.fold), next, end)
    } else {
      @forward(@fold(@with_round(half, next, half.size), lanes.fold), next + half.size, end)
    }
  }
}

// Each lane's total, once the terms in start..end have been dealt out evenly.
pub spec fn Ideal.full_rounds(self, lanes: Int, start: Int, end: Int) -> [Float] {
  range_list(0, lanes).map(lane => @every_nth(lanes, start, end - lanes + lane))
}

// The total of every nth term from `start` on, ending with `last`.
pub spec fn Ideal.every_nth(self, n: Int, start: Int, last: Int) -> Float {
  decreases last - start + n

  if last < start or n <= 0 { float.zero } else { @add_term(@every_nth(n, start, last - n), last) }
}

// The totals after the first `count` lanes have each taken one more term.
pub spec fn Ideal.with_round(self, sums: [Float], start: Int, count: Int) -> [Float] {
  range_list(0, sums.size).map(lane => {
    if lane < count { @add_term(at(sums, lane), start + lane) } else { at(sums, lane) }
  })
}

pub spec fn Ideal.fold(self, sums: [Float], how: Fold) -> Float {
  decreases sums.size

  if sums.size <= 1 { return at(sums, 0) }

  match how {
    :serial => @add(@fold(sums[..sums.size - 1], how), sums[sums.size - 1])
    :pairs => @fold(@paired(sums), how)
    :halves => @fold(@halved(sums), how)
  }
}

pub spec fn Ideal.paired(self, sums: [Float]) -> [Float] {
  range_list(0, (sums.size + 1) / 2).map(pair => @joined(sums, 2 * pair, 2 * pair + 1))
}

pub spec fn Ideal.halved(self, sums: [Float]) -> [Float] {
  half = (sums.size + 1) / 2
  range_list(0, half).map(lane => @joined(sums, lane, half + lane))
}

// A total that has no partner is carried over as it is.
pub spec fn Ideal.joined(self, sums: [Float], index: Int, partner: Int) -> Float {
  if sums.get(partner) is some(other) { @add(at(sums, index), other) } else { at(sums, index) }
}

spec fn at(sums: [Float], index: Int) -> Float { sums.get(index) else float.zero }
