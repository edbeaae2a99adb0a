// Says which run a warning or a replay is about.

// A report on a single run never names it. One of several has an index from 0, and is shown from 1.
pub type WhichRun = only | one_of_several(index: Size)

// Returns the words that start a line about the run.
pub fn WhichRun.line_start(self) -> Text {
  match self {
    :only => ""
    :one_of_several(index) => "Run {index + 1}: "
  }
}

// Returns the words that follow a scheme's name in the heading of its replay on the run.
pub fn WhichRun.after_scheme(self) -> Text {
  match self {
    :only => ""
    :one_of_several(index) => " on run {index + 1}"
  }
}
