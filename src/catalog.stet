// Chooses the schemes to try. Simpler ones come first.
import ./scheme { Count, Fold, Lanes, Order, Scheme, Split, Threads, Tree }
import ./terms { Terms }

const usual_lanes: List<Count> = [2, 4, 8, 16, 32, 64]
const usual_threads: List<Count> = [2, 3, 4, 6, 8, 12, 16, 24, 32, 48, 64]

// The widths of SSE and NEON, AVX and AVX-512 registers.
const register_bits = [128, 256, 512]

// The counts that the user knows the machines to have. An empty list stands for the usual counts.
pub data Known { lanes: List<Count> = [], threads: List<Count> = [] }

// Idle lanes and threads still take time and memory, so a count far beyond the input is refused.
// This many, the size of a GPU's largest block, are allowed on any input.
const always_allowed_count = 1024

pub fn max_count(terms: Terms) -> Int { max(always_allowed_count, 2 * terms.count()) }

pub fn schemes(terms: Terms, known: Known) -> List<Scheme> {
  // No count that the user gave is passed over.
  claim every count in known.lanes { result.any(each => has_lanes(each.order, count)) }
  claim every count in known.threads { result.any(each => each.threads?.count == count) }

  lane_counts = counts(known.lanes, usual_lanes, 2 * terms.count() - 1)
  orders = single_thread_orders(lane_counts)
  thread_counts = counts(known.threads, usual_threads, terms.count())
  unfused = orders.map(order => Scheme { order })
    + thread_counts.flat_map(count => threaded(terms, known, orders, count))

  prove every count in thread_counts { unfused.any(each => each.threads?.count == count) }

  // A plain sum has no multiplication to fuse.
  if not terms.is_dot_product() { return unfused }
  both = unfused.flat_map(each => [each, Scheme { ..each, is_fused: true }])
  prove every each in unfused { both.has(each) }
  both
}

spec fn has_lanes(order: Order, count: Int) -> Bool {
  order is :lanes(lanes) and lanes.count == count
}

fn threaded(terms: Terms, known: Known, orders: [Order], count: Count) -> List<Scheme> {
  claim if orders.has(:sequential) { result.any(each => each.threads?.count == count) }

  thread_layouts(count, terms.count()).flat_map(threads => {
    orders
      .filter(order => not known.threads.is_empty() or is_usual(terms, known, threads, order))
      .map(order => Scheme { order, threads })
  })
}

// Usual counts above `max_guess` are skipped, as they'd only repeat other schemes.
fn counts(known: [Count], usual: [Count], max_guess: Int) -> List<Count> {
  claim every count in known { result.has(count) }

  if known.is_empty() { return usual.filter(count => count <= max_guess) }

  var chosen = known.sorted()
  chosen.dedup()
  chosen
}

fn single_thread_orders(lane_counts: [Count]) -> List<Order> {
  claim result.has(:sequential)
  claim every count in lane_counts { result.any(order => has_lanes(order, count)) }

  var orders: List<Order> = [:sequential, :backward]
  for tree in Tree.all { orders.push(:pairwise(tree)) }
  for count in lane_counts {
    // There's only one way to fold two lanes, and narrowing four leaves two.
    for fold in Fold.all.filter(fold => count > 2 or fold == :halves) {
      orders.push(:lanes(Lanes { count, fold, leftovers: :scalar }))
      orders.push(:lanes(Lanes { count, fold, leftovers: :masked }))
      if count > 4 or (count > 2 and fold == :halves) {
        orders.push(:lanes(Lanes { count, fold, leftovers: :narrow }))
      }
    }
  }

  orders
}

// The splits are all the same if the terms divide evenly, and so are the folds of two threads.
fn thread_layouts(count: Count, term_count: Size) -> List<Threads> {
  splits = Split.all.filter(split => split == :even or term_count % count != 0)
  folds: List<Fold> = match count {
    2 => [:serial]
    3 => [:serial, :halves]  // Folding three in pairs is the same as serially.
    else => [:serial, :pairs, :halves]
  }

  splits.flat_map(split => folds.map(fold => Threads { count, split, fold }))
}

// Each scheme is another chance of a match by luck. So where the number of threads is a guess, they
// only run a plain loop, or what a compiler makes of one under OpenMP, and aren't folded in halves.
fn is_usual(terms: Terms, known: Known, threads: Threads, order: Order) -> Bool {
  if threads.fold == :halves { return false }

  :lanes(lanes) = order else return order == :sequential
  is_likely_count =
    not known.lanes.is_empty() or register_bits.has(lanes.count * terms.format.width)
  is_likely_count
    and threads.split == :even
    and lanes.fold == :halves
    and lanes.leftovers != :masked
}
