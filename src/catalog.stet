// Chooses the schemes to try. Simpler ones come first.
import ./float { Format }
import ./scheme { Count, Fold, Lanes, Order, Scheme, Split, Threads, Tree }
import ./terms { Terms }

const usual_lanes: List<Count> = [2, 4, 8, 16, 32, 64]
const usual_threads: List<Count> = [2, 3, 4, 6, 8, 12, 16, 24, 32, 48, 64]

// The widths of SSE and NEON, AVX and AVX-512 registers.
const register_bits = [128, 256, 512]

// The counts that the user knows the machines to have. An empty list stands for the usual counts.
pub data Known { lanes: List<Count> = [], threads: List<Count> = [] }

// What the choice needs to know of the inputs. `term_counts` has each run's number of terms.
pub data Shape { format: Format, is_dot_product: Bool, term_counts: List<Size> }

pub fn Shape.of(terms: Terms) -> Shape {
  Shape {
    format: terms.format,
    is_dot_product: terms.is_dot_product(),
    term_counts: [terms.count()],
  }
}

fn Shape.longest(self) -> Size { @term_counts.max() else panic("there's at least one run") }

// Idle lanes and threads still take time and memory, so a count far beyond the input is refused.
// This many, the size of a GPU's largest block, are allowed on any input.
const always_allowed_count = 1024

pub fn max_count(shape: Shape) -> Int { max(always_allowed_count, 2 * shape.longest()) }

pub fn schemes(shape: Shape, known: Known) -> List<Scheme> {
  // No count that the user gave is passed over.
  claim every count in known.lanes { result.any(each => has_lanes(each.order, count)) }
  claim every count in known.threads { result.any(each => each.threads?.count == count) }

  lane_counts = counts(known.lanes, usual_lanes, 2 * shape.longest() - 1)
  orders = single_thread_orders(lane_counts)
  thread_counts = counts(known.threads, usual_threads, shape.longest())
  unfused = orders.map(order => Scheme { order })
    + thread_counts.flat_map(count => threaded(shape, known, orders, count))

  prove every count in thread_counts { unfused.any(each => each.threads?.count == count) }

  // A plain sum has no multiplication to fuse.
  if not shape.is_dot_product { return unfused }
  both = unfused.flat_map(each => [each, Scheme { ..each, is_fused: true }])
  prove every each in unfused { both.has(each) }
  both
}

spec fn has_lanes(order: Order, count: Int) -> Bool {
  order is :lanes(lanes) and lanes.count == count
}

fn threaded(shape: Shape, known: Known, orders: [Order], count: Count) -> List<Scheme> {
  claim if orders.has(:sequential) { result.any(each => each.threads?.count == count) }

  thread_layouts(count, shape.term_counts).flat_map(threads => {
    orders
      .filter(order => not known.threads.is_empty() or is_usual(shape, known, threads, order))
      .map(order => Scheme { order, threads })
  })
}

// Usual counts above `max_guess` are skipped, as they'd only repeat other schemes.
fn counts(known: [Count], usual: [Count], max_guess: Int) -> List<Count> {
  claim every count in known { result.has(count) }

  if known.is_empty() { return usual.filter(count => count <= max_guess) }

  var chosen = known.sorted()
  chosen.dedup()
  chosen
}

fn single_thread_orders(lane_counts: [Count]) -> List<Order> {
  claim result.has(:sequential)
  claim every count in lane_counts { result.any(order => has_lanes(order, count)) }

  var orders: List<Order> = [:sequential, :backward]
  for tree in Tree.all { orders.push(:pairwise(tree)) }
  for count in lane_counts {
    // There's only one way to fold two lanes, and narrowing four leaves two.
    for fold in Fold.all.filter(fold => count > 2 or fold == :halves) {
      orders.push(:lanes(Lanes { count, fold, leftovers: :scalar }))
      orders.push(:lanes(Lanes { count, fold, leftovers: :masked }))
      if count > 4 or (count > 2 and fold == :halves) {
        orders.push(:lanes(Lanes { count, fold, leftovers: :narrow }))
      }
    }
  }

  orders
}

// The splits are all the same if every run divides evenly, and so are the folds of two threads.
fn thread_layouts(count: Count, term_counts: [Size]) -> List<Threads> {
  is_uneven = term_counts.any(term_count => term_count % count != 0)
  splits = Split.all.filter(split => split == :even or is_uneven)
  folds: List<Fold> = match count {
    2 => [:serial]
    3 => [:serial, :halves]  // Folding three in pairs is the same as serially.
    else => [:serial, :pairs, :halves]
  }

  splits.flat_map(split => folds.map(fold => Threads { count, split, fold }))
}

// Each scheme is another chance of a match by luck. So where the number of threads is a guess, they
// only run a plain loop, or what a compiler makes of one under OpenMP, and aren't folded in halves.
fn is_usual(shape: Shape, known: Known, threads: Threads, order: Order) -> Bool {
  if threads.fold == :halves { return false }

  :lanes(lanes) = order else return order == :sequential
  is_likely_count =
    not known.lanes.is_empty() or register_bits.has(lanes.count * shape.format.width)
  is_likely_count
    and threads.split == :even
    and lanes.fold == :halves
    and lanes.leftovers != :masked
}
