// Chooses the schemes to try. Simpler ones come first.
import ./scheme { Count, Fold, Lanes, Order, Scheme, Split, Threads, Tree }
import ./terms { Terms }

const usual_lanes: List<Count> = [2, 4, 8, 16, 32, 64]
const usual_threads: List<Count> = [2, 3, 4, 6, 8, 12, 16, 24, 32, 48, 64]

// The widths of SSE and NEON, AVX and AVX-512 registers.
const register_bits = [128, 256, 512]

// The counts that the user knows the machines to have. An empty list stands for the usual counts.
pub data Known { lanes: List<Count> = [], threads: List<Count> = [] }

// Counts that the input is too short to keep busy are skipped, as they'd repeat other schemes.
pub fn schemes(terms: Terms, known: Known) -> List<Scheme> {
  // No count that the user gave is passed over.
  claim every count in known.lanes {
    any each in result { each.order is :lanes(lanes) and lanes.count == count }
  }

  claim every count in known.threads {
    any each in result { each.threads is some(threads) and threads.count == count }
  }

  lane_counts = counts(known.lanes, usual_lanes).filter(count => count < 2 * terms.count())
  orders = single_thread_orders(lane_counts)

  var unfused = orders.map(order => Scheme { order })
  for count in counts(known.threads, usual_threads).filter(count => count <= terms.count()) {
    for threads in thread_layouts(count, terms.count()) {
      for order in orders {
        if not known.threads.is_empty() or is_usual(terms, known, threads, order) {
          unfused.push(Scheme { order, threads })
        }
      }
    }
  }

  // A plain sum has no multiplication to fuse.
  if not terms.is_dot_product() { return unfused }
  unfused.flat_map(each => [each, Scheme { ..each, is_fused: true }])
}

fn counts(known: [Count], usual: [Count]) -> List<Count> {
  var chosen = if known.is_empty() { usual.sorted() } else { known.sorted() }
  chosen.dedup()
  chosen
}

fn single_thread_orders(lane_counts: [Count]) -> List<Order> {
  var orders: List<Order> = [:sequential, :backward]
  for tree in Tree.all { orders.push(:pairwise(tree)) }
  for count in lane_counts {
    // There's only one way to fold two lanes.
    for fold in Fold.all.filter(fold => count > 2 or fold == :halves) {
      orders.push(:lanes(Lanes { count, fold, leftovers: :scalar }))
      orders.push(:lanes(Lanes { count, fold, leftovers: :masked }))
    }

    if count > 2 {
      orders.push(:lanes(Lanes { count, fold: :halves, leftovers: :narrow }))
    }
  }

  orders
}

// The splits are all the same if the terms divide evenly, and so are the folds of up to 3 threads.
fn thread_layouts(count: Count, term_count: Size) -> List<Threads> {
  splits = Split.all.filter(split => split == :even or term_count % count != 0)
  folds: List<Fold> = if count > 3 { [:serial, :pairs] } else { [:serial] }
  splits.flat_map(split => folds.map(fold => Threads { count, split, fold }))
}

// Each scheme is another chance of a match by luck. So where the number of threads is a guess, they
// only run a plain loop, or what a compiler makes of one under OpenMP.
fn is_usual(terms: Terms, known: Known, threads: Threads, order: Order) -> Bool {
  :lanes(lanes) = order else return order == :sequential
  is_likely_count =
    not known.lanes.is_empty() or register_bits.has(lanes.count * terms.format.width)
  is_likely_count
    and threads.split == :even
    and lanes.fold == :halves
    and lanes.leftovers != :masked
}
