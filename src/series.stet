// Weighs several runs of the same two machines together. A run is named by its index, from 0.
import parallel
import ./catalog { Shape }
import ./digits { is_below_last_digit }
import ./float { Float, Format }
import ./ideal
import ./number { Reported }
import ./scheme { Scheme }
import ./search { Trial }
import ./terms { Terms }

// One of the two machines.
pub table Side | label: Str {
  a            | "A"
  b            | "B"
}

// A result is none if that machine wasn't run.
pub data Run { file: Text, terms: Terms, a: Reported?, b: Reported? }

pub fn Run.reported(self, side: Side) -> Reported? {
  match side {
    :a => @a
    :b => @b
  }
}

// The runs all have one format, and are all sums or all dot products. Their lengths are sorted, so
// that the runs' order can't change which schemes are chosen.
pub fn shape_of(runs: [Run]) -> Shape {
  Shape { ..Shape.of(runs[0].terms), term_counts: runs.map(run => run.terms.count()).sorted() }
}

// What one scheme gives in each run.
pub data Track { scheme: Scheme, results: List<Float> }

pub type Series { pub readonly runs: List<Run>, pub readonly tracks: List<Track> }
  // Every scheme is replayed on every run, and gives the bits that an IEEE 754 machine would.
  claim every track in @tracks {
    track.results == @runs.map(run => ideal.result_of(run.terms, track.scheme))
  }

pub fn Series.new(take runs: List<Run>, schemes: [Scheme]) -> Series {
  claim result.runs == old runs and result.schemes() == schemes

  tracks = parallel.map(schemes, scheme => Track {
    scheme,
    results: runs.map(run => search.result_of(run.terms, scheme)),
  })

  Series { runs, tracks }
}

pub spec fn Series.schemes(self) -> [Scheme] { @tracks.map(track => track.scheme) }

pub fn Series.trials_of_first_run(self) -> List<Trial> {
  @tracks.map(track => Trial { scheme: track.scheme, result: track.results[0] })
}

// Whether the scheme gives every bit of the machine's result in this run, which isn't a NaN.
pub spec fn agrees(scheme: Scheme, run: Run, side: Side) -> Bool {
  run.reported(side) is some(reported)
    and not run.terms.format.is_nan(reported.value)
    and ideal.result_of(run.terms, scheme).bits == reported.value.bits
}

// The schemes that give each of the machine's results, of which there's at least one.
pub spec fn matching(schemes: [Scheme], runs: [Run], side: Side) -> [Scheme] {
  schemes.filter(scheme => {
    runs.any(run => run.reported(side) is not none)
      and runs.all(run => run.reported(side) is none or agrees(scheme, run, side))
  })
}

// The schemes are chosen from the shape and the options alone, so these two cover that choice too.
pub proof fn order_of_runs_is_ignored(
  schemes: [Scheme],
  runs: [Run],
  reordered: [Run],
  side: Side,
) {
  require not runs.is_empty() and is_permutation(runs, reordered)
  require every run in runs {
    run.terms.format == runs[0].terms.format
      and run.terms.is_dot_product() == runs[0].terms.is_dot_product()
  }

  claim shape_of(runs) == shape_of(reordered)
  claim matching(schemes, runs, side) == matching(schemes, reordered, side)
}

pub proof fn other_machine_is_ignored(schemes: [Scheme], runs: [Run], changed: [Run], side: Side) {
  require not runs.is_empty() and runs.size == changed.size
  require every index, run in runs {
    run.terms == changed[index].terms and run.reported(side) == changed[index].reported(side)
  }

  claim shape_of(runs) == shape_of(changed)
  claim matching(schemes, runs, side) == matching(schemes, changed, side)
}

pub type Outcome = not_run | hit | miss

fn Run.outcome(self, side: Side, replayed: Float) -> Outcome {
  reported = @reported(side) else return :not_run
  if replayed == reported.value and not @terms.format.is_nan(replayed) { :hit } else { :miss }
}

// How one scheme did against one machine. `outcomes` has an item for each run.
pub data Score { scheme: Scheme, outcomes: List<Outcome>, hits: Size, first_miss: Int? }

fn Series.score(self, track: Track, side: Side) -> Score {
  proved require @tracks.has(track)
  claim result.scheme == track.scheme
  claim result.hits == @runs.count(run => agrees(track.scheme, run, side))
  claim result.first_miss == @runs.find_where(
    run => run.reported(side) is not none and not agrees(track.scheme, run, side)
  )

  outcomes = List.filled_by(@runs.size, index => @runs[index].outcome(side, track.results[index]))
  hits = outcomes.count(outcome => outcome == :hit)
  first_miss = outcomes.find(:miss)
  Score { scheme: track.scheme, outcomes, hits, first_miss }
}

pub fn Series.scores(self, side: Side) -> List<Score> { @tracks.map(track => @score(track, side)) }

pub fn Series.matches(self, side: Side) -> List<Scheme> {
  claim result == matching(@schemes(), @runs, side)

  var schemes = List<Scheme>()
  for index, track in @tracks {
    invariant schemes == matching(@schemes()[..index], @runs, side)

    score = @score(track, side)
    if score.hits > 0 and score.first_miss is none { schemes.push(track.scheme) }
  }

  schemes
}

const closest_count = 5

// Returns the schemes that agree in the most runs. The sort is stable, so ties keep their order.
pub fn Series.closest(self, side: Side) -> List<Score> {
  @scores(side)
    .filter(score => score.hits > 0)
    .sorted_by(score => -score.hits)
    .first_items(closest_count)
}

// Two runs in which one machine gave different results for the same inputs.
pub data Conflict { earlier: Size, later: Size }

pub spec fn is_conflict(runs: [Run], side: Side, earlier: Int, later: Int) -> Bool {
  if not (0 <= earlier < later < runs.size) { return false }

  (x, y) = (runs[earlier], runs[later])
  format = x.terms.format
  x.reported(side) is some(first)
    and y.reported(side) is some(second)
    and first.value.bits != second.value.bits
    and not (format.is_nan(first.value) and format.is_nan(second.value))
    and not may_be_one_float(format, first, second)
    and y.terms.format == format
    and x.terms.addends == y.terms.addends
    and x.terms.factors == y.terms.factors
}

// Whether the digits that either result lacks could be all that sets them apart.
spec fn may_be_one_float(format: Format, x: Reported, y: Reported) -> Bool {
  gap = (format.worth(x.value) - format.worth(y.value)).abs()
  format.is_finite(x.value)
    and format.is_finite(y.value)
    and (is_below_last_digit(gap, x.precision) or is_below_last_digit(gap, y.precision))
}

pub fn first_conflict(runs: [Run], side: Side) -> Conflict? {
  // The pair is a real one, so there's no scheme at all that gives both of its results.
  claim if result is some(pair) { is_conflict(runs, side, pair.earlier, pair.later) }
  claim if result is some(pair) {
    every scheme: Scheme {
      not (agrees(scheme, runs[pair.earlier], side) and agrees(scheme, runs[pair.later], side))
    }
  }

  // No conflict is missed, and none comes before the one that's named.
  claim every later in 0..runs.size {
    every earlier in 0..later {
      if is_conflict(runs, side, earlier, later) {
        result is some(pair)
          and (pair.later < later or (pair.later == later and pair.earlier <= earlier))
      }
    }
  }

  for later, run in runs {
    // A repeat can't bring a new conflict, and measuring it against every earlier run is slow.
    if runs[..later].any(other => run.repeats(other, side)) { continue }

    if runs[..later].find_where(other => other.conflicts_with(run, side)) is some(earlier) {
      return Conflict { earlier, later }
    }
  }

  none
}

fn Run.repeats(self, other: Run, side: Side) -> Bool {
  @reported(side) is some(mine)
    and other.reported(side) == mine
    and @terms.has_same_floats(other.terms)
}

// The results' bits are compared first, since the inputs may be long.
fn Run.conflicts_with(self, other: Run, side: Side) -> Bool {
  (some(mine), some(theirs)) = (@reported(side), other.reported(side)) else return false
  if mine.value == theirs.value or not @terms.has_same_floats(other.terms) { return false }

  format = @terms.format
  if format.is_nan(mine.value) and format.is_nan(theirs.value) { return false }
  if not format.is_finite(mine.value) or not format.is_finite(theirs.value) { return true }

  gap = search.distance(format, mine.value, theirs.value)
  not mine.precision.could_hide(gap) and not theirs.precision.could_hide(gap)
}
