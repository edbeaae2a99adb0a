import ./catalog { Known }
import ./helpers { TermCount, terms_of }
import ./scheme { Leftovers, Split }

// Writes each sum as a formula. A sum is a position in the log, where 0 is the empty sum.
type Scribe {}

fn join(edit log: List<Text>, left: Text, right: Text) -> Int {
  log.push(if left == "" or right == "" { left + right } else { "({left} {right})" })
  log.size - 1
}

Scribe is Machine {
  fn zero(self) -> Int { 0 }

  fn add_term(self, edit log: List<Text>, sum: Int, index: Int) -> Int {
    join(edit log, log[sum], "{index}")
  }

  fn add(self, edit log: List<Text>, left: Int, right: Int) -> Int {
    join(edit log, log[left], log[right])
  }
}

fn formula(order: Order, count: Size, threads: Threads? = none) -> Text {
  var log: List<Text> = [""]
  sum = Scribe {}.run(edit log, Scheme { order, threads }, count)
  log[sum]
}

fn lanes(count: scheme.Count, fold: Fold, leftovers: Leftovers) -> Order {
  :lanes(Lanes { count, fold, leftovers })
}

test "sequential and pairwise orders" {
  expect formula(:sequential, 4) == "(((0 1) 2) 3)"
  expect formula(:backward, 4) == "(((3 2) 1) 0)"
  expect formula(:pairwise(:topdown), 7) == "((0 (1 2)) ((3 4) (5 6)))"
  expect formula(:pairwise(:bottomup), 7) == "(((0 1) (2 3)) ((4 5) 6))"
  expect formula(:pairwise(:blocked), 10) == "(((((0 1) (2 3)) ((4 5) (6 7))) 8) 9)"
}

test "a blocked sum is cut at a multiple of 8, once it has more than 128 terms" {
  block = lanes(8, :pairs, :scalar)
  expect formula(:pairwise(:blocked), 128) == formula(block, 128)
  expect formula(:pairwise(:blocked), each(129, 143)).starts_with("({formula(block, 64)} ")
}

test "lanes, with each fold and each place for leftovers" {
  expect formula(lanes(2, :halves, :scalar), 7) == "((((0 2) 4) ((1 3) 5)) 6)"
  expect formula(lanes(4, :serial, :masked), 6) == "((((0 4) (1 5)) 2) 3)"
  expect formula(lanes(4, :pairs, :scalar), 6) == "((((0 1) (2 3)) 4) 5)"
  expect formula(lanes(4, :halves, :scalar), 6) == "((((0 2) (1 3)) 4) 5)"
  expect formula(lanes(4, :halves, :narrow), 7) == "((((0 2) 4) ((1 3) 5)) 6)"
  expect formula(lanes(4, :halves, :narrow), 5) == "(((0 2) (1 3)) 4)"
}

test "threads, with each split" {
  expect formula(:sequential, 6, Threads { count: 4, split: :even, fold: :pairs })
    == "(((0 1) (2 3)) (4 5))"
  expect formula(:sequential, 6, Threads { count: 4, split: :floor, fold: :serial })
    == "(((0 1) 2) ((3 4) 5))"
  expect formula(:backward, 7, Threads { count: 3, split: :ceil, fold: :serial })
    == "((((2 1) 0) ((5 4) 3)) 6)"
}

type Few = Int where 2 <= it <= 20

test "every scheme adds each term exactly once" (
  count: u8,
  plain: Tree?,
  in_lanes: (Few, Fold, Leftovers)?,
  in_threads: (Few, Split, Fold)?,
) {
  order: Order = if in_lanes is some((width, fold, leftovers)) {
    lanes(width, fold, leftovers)
  } else if plain is some(tree) {
    :pairwise(tree)
  } else {
    each(Order.sequential, Order.backward)
  }

  threads = in_threads.map(((width, split, fold)) => Threads { count: width, split, fold })
  text = formula(order, count, threads).replace("(", "").replace(")", "")
  expect text.words().filter_map(word => word.to_int()).sorted() == List.filled_by(count, i => i)
}

fn lane_count(order: Order) -> Int? {
  if order is :lanes(each) { each.count } else { none }
}

test "given its counts, any scheme is tried, or one with those counts and the same additions" (
  count: TermCount,
  in_lanes: (Few, Fold, Leftovers)?,
  in_threads: (Few, Split, Fold)?,
) {
  var known = Known {}
  var orders = Tree.all.map(tree => Order.pairwise(tree)) + [:sequential, :backward]
  if in_lanes is some((width, fold, leftovers)) {
    orders = [lanes(width, fold, leftovers)]
    known.lanes.push(width)
  }

  threads = in_threads.map(((width, split, fold)) => Threads { count: width, split, fold })
  if threads is some(given) { known.threads.push(given.count) }

  tried = catalog.schemes(catalog.Shape.of(terms_of(:f64, "1\n".repeat(count))), known)
  for order in orders {
    additions = formula(order, count, threads)
    expect tried.any(other => {
      (lane_count(other.order), other.threads?.count) == (lane_count(order), threads?.count)
        and formula(other.order, count, other.threads) == additions
    })
  }
}
