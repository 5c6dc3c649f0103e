// The lengths command, which counts the derivations of each length.
import ../derived
import ../facts { Facts }
import ../lengths
import ../outcome { Outcome, write_out }
import ../report

pub fn run(facts: Facts, max_length: Size) -> Outcome {
  derivations = lengths.derive(facts, max_length)
  var first_infinite: Size? = none
  for length in 0..=max_length {
    count = derivations.count(length)
    Console.print(report.length_count(length, count))
    if count is :infinite and first_infinite is none { first_infinite = length }
  }

  length = first_infinite else return :passed
  write_out()
  Console.print(derived.endless_example(facts, derivations, length))
  :ambiguous
}
