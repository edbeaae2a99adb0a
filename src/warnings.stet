// Warns about inputs and results that printing may have cut short.
import ./number { Reported }
import ./terms { Terms }
import ./which_run { WhichRun }

// Inputs with fewer digits than this are taken to be whole. It's the number that C's %g prints.
const fewest_cut_digits = 6

// Returns a line for each of a run's warnings. A result is none if that machine wasn't run.
pub fn write(run: WhichRun, terms: Terms, a: Reported?, b: Reported?) -> Text {
  needed = terms.format.digits
  var out = ""
  if fewest_cut_digits <= terms.most_digits < needed {
    out.add("{run.line_start()}The inputs have at most {terms.most_digits} of {needed} ")
    out.add("significant digits. If printing cut them short, a match is only luck.\n")
  }

  for (label, reported) in [("A", a), ("B", b)] {
    count = reported?.few_digits() else continue
    out.add("{run.line_start()}{label} has only {count} of {needed} significant digits. ")
    out.add("If printing cut it short, these aren't the machine's bits.\n")
  }

  out
}
