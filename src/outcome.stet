// How a run ends: with an outcome, with a refusal, or by being stopped.
import ./verdict { Tally }

pub table Outcome | exit_code: u8 {
  passed          | 0
  ambiguous       | 1
  failed          | 2
  no_parse        | 3
}

pub fn Outcome.from_tally(tally: Tally) -> Outcome {
  if tally.ambiguous > 0 { :ambiguous } else if tally.no_parse > 0 { :no_parse } else { :passed }
}

// A mistake in what the user supplied.
pub data BadInput { message: Text }

// What's printed to a file or a pipe waits in a buffer, and is lost if the run is stopped. If it
// can't be written, the runtime says so when the program ends.
pub fn write_out() { _ = Stdout.flush() }
