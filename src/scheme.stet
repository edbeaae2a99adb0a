// The ways in which a machine might have added the terms up, and their names.

// How many lanes or threads share the work.
pub type Count = Int where it >= 2

// How the totals of several lanes or threads become one.
pub type Fold =
  | serial  // ((0 + 1) + 2) + 3
  | pairs   // (0 + 1) + (2 + 3)
  | halves  // (0 + 2) + (1 + 3)

// What happens to the last terms, if there are too few of them to fill the lanes.
pub type Leftovers =
  | scalar  // They're added one by one, after the fold.
  | masked  // They go into the first lanes, before the fold.
  | narrow  // The lanes are halved, and take one more round if it's full. The rest are scalar.

pub data Lanes { count: Count, fold: Fold, leftovers: Leftovers }

// Where a pairwise sum cuts a run of terms in two.
pub type Tree =
  | topdown   // In the middle.
  | bottomup  // After the largest power of two, which is the same as pairing neighbors repeatedly.
  | blocked   // Near the middle, until at most 128 terms are left for 8 lanes.

// The order in which one thread adds its terms.
pub type Order = sequential | backward | pairwise(Tree) | lanes(Lanes)

// How the terms are divided among the threads, each of which takes one unbroken run.
pub type Split =
  | even   // The first threads take one extra each, as in OpenMP's static schedule.
  | floor  // The share is rounded down, and the last thread takes the rest.
  | ceil   // The share is rounded up, and the last threads go short.

pub data Threads { count: Count, split: Split, fold: Fold }

pub data Scheme { order: Order, threads: Threads? = none, is_fused: Bool = false }

// A scheme's name, as README.md gives it.
pub spec fn Scheme.spelling(self) -> [u8] {
  opaque

  threads = if @threads is some(each) {
    "threads".bytes + signed_decimal(each.count) + "-{each.split.name}-{each.fold.name}/".bytes
  } else {
    []
  }

  order = match @order {
    :sequential => "sequential".bytes
    :backward => "backward".bytes
    :pairwise(tree) => "pairwise-{tree.name}".bytes
    :lanes(lanes) => "lanes".bytes
      + signed_decimal(lanes.count)
      + "-{lanes.fold.name}-{lanes.leftovers.name}".bytes
  }

  threads + order + if @is_fused { "+fma".bytes } else { [] }
}

pub spec fn is_word(text: [u8]) -> Bool {
  text.size > 0 and every c in text { not c.is_space() }
}

pub fn Scheme.name(self) -> Text {
  claim result.bytes == @spelling() and is_word(result.bytes)

  order = match @order {
    :sequential => "sequential"
    :backward => "backward"
    :pairwise(tree) => "pairwise-{tree.name}"
    :lanes(lanes) => "lanes{lanes.count}-{lanes.fold.name}-{lanes.leftovers.name}"
  }

  threads = @threads.map(each => "threads{each.count}-{each.split.name}-{each.fold.name}/") else ""
  "{threads}{order}{if @is_fused { "+fma" } else { "" }}"
}
