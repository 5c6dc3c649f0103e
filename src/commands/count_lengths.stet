// The lengths command, which counts the derivations of each length.
import ../derived
import ../grammar { Grammar }
import ../lengths
import ../outcome { Outcome, write_out }
import ../report

pub fn run(grammar: Grammar, max_length: Size) -> Outcome {
  derivations = lengths.derive(grammar, max_length)
  var first_infinite: Size? = none
  for length in 0..=max_length {
    count = derivations.count(length)
    Console.print(report.length_count(length, count))
    if count is :infinite and first_infinite is none { first_infinite = length }
  }

  length = first_infinite else return :passed
  write_out()
  Console.print(derived.endless_example(derivations, length))
  :ambiguous
}
