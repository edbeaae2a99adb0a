import ./scheme { Leftovers, Split }

// Writes each sum as a formula. A sum is a position in `formulas`, where 0 is the empty sum.
type Scribe { formulas: List<Text> = [""] }

fn Scribe.join(edit self, left: Text, right: Text) -> Int {
  @formulas.push(if left == "" or right == "" { left + right } else { "({left} {right})" })
  @formulas.size - 1
}

Scribe is Machine {
  fn zero(self) -> Int { 0 }
  fn add_term(edit self, sum: Int, index: Int) -> Int { @join(@formulas[sum], "{index}") }
  fn add(edit self, left: Int, right: Int) -> Int { @join(@formulas[left], @formulas[right]) }
}

fn formula(order: Order, count: Size, threads: Threads? = none) -> Text {
  var scribe = Scribe {}
  sum = run(edit scribe, Scheme { order, threads }, count)
  scribe.formulas[sum]
}

fn lanes(count: scheme.Count, fold: Fold, leftovers: Leftovers) -> Order {
  :lanes(Lanes { count, fold, leftovers })
}

test "sequential and pairwise orders" {
  expect formula(:sequential, 4) == "(((0 1) 2) 3)"
  expect formula(:backward, 4) == "(((3 2) 1) 0)"
  expect formula(:pairwise(:topdown), 7) == "((0 (1 2)) ((3 4) (5 6)))"
  expect formula(:pairwise(:bottomup), 7) == "(((0 1) (2 3)) ((4 5) 6))"
  expect formula(:pairwise(:blocked), 10) == "(((((0 1) (2 3)) ((4 5) (6 7))) 8) 9)"
}

test "a blocked sum is cut at a multiple of 8, once it has more than 128 terms" {
  block = lanes(8, :pairs, :scalar)
  expect formula(:pairwise(:blocked), 128) == formula(block, 128)
  expect formula(:pairwise(:blocked), each(129, 143)).starts_with("({formula(block, 64)} ")
}

test "lanes, with each fold and each place for leftovers" {
  expect formula(lanes(2, :halves, :scalar), 7) == "((((0 2) 4) ((1 3) 5)) 6)"
  expect formula(lanes(4, :serial, :masked), 6) == "((((0 4) (1 5)) 2) 3)"
  expect formula(lanes(4, :pairs, :scalar), 6) == "((((0 1) (2 3)) 4) 5)"
  expect formula(lanes(4, :halves, :scalar), 6) == "((((0 2) (1 3)) 4) 5)"
  expect formula(lanes(4, :halves, :narrow), 7) == "((((0 2) 4) ((1 3) 5)) 6)"
  expect formula(lanes(4, :halves, :narrow), 5) == "(((0 2) (1 3)) 4)"
}

test "threads, with each split" {
  expect formula(:sequential, 6, Threads { count: 4, split: :even, fold: :pairs })
    == "(((0 1) (2 3)) (4 5))"
  expect formula(:sequential, 6, Threads { count: 4, split: :floor, fold: :serial })
    == "(((0 1) 2) ((3 4) 5))"
  expect formula(:backward, 7, Threads { count: 3, split: :ceil, fold: :serial })
    == "((((2 1) 0) ((5 4) 3)) 6)"
}

type Few = Int where 2 <= it <= 20

test "every scheme adds each term exactly once" (
  count: u8,
  plain: Tree?,
  in_lanes: (Few, Fold, Leftovers)?,
  in_threads: (Few, Split, Fold)?,
) {
  order: Order = if in_lanes is some((width, fold, leftovers)) {
    lanes(width, fold, leftovers)
  } else if plain is some(tree) {
    :pairwise(tree)
  } else {
    each(Order.sequential, Order.backward)
  }

  threads = in_threads.map(((width, split, fold)) => Threads { count: width, split, fold })
  text = formula(order, count, threads).replace("(", "").replace(")", "")
  expect text.words().filter_map(word => word.to_int()).sorted() == List.filled_by(count, i => i)
}
