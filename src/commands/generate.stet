// The generate command, which draws inputs of one length and checks each. Only the inputs go to
// standard output, so that it can be used as a file of samples.
import io
import random
import ../chart { Plan }
import ../derived
import ../draw
import ../facts { Facts }
import ../lengths
import ../options { Generate }
import ../outcome { Outcome, write_out }
import ../report
import ../verdict { Tally }

pub fn run(facts: Facts, wanted: Generate) -> Outcome {
  claim if succeeds and result == :passed {
    any io.print_error(text) returned _ { text.ends_with(report.no_proof) }
  }

  length = wanted.length
  derivations = lengths.derive(facts, length)
  :finite(total) = derivations.count(length) else {
    io.print_error(report.no_even_draw(length))
    io.print_error(derived.endless_example(facts, derivations, length))
    return :ambiguous
  }

  if total.is_zero() {
    io.print_error(report.no_input(length))
    return :no_parse
  }

  seed = wanted.seed else Random.bytes(8).load_le64(0)
  io.print_error(report.drawing(length, total, seed))
  plan = Plan(facts)
  var rng = random.new(seed), tally = Tally {}
  for line_number in 1..=wanted.count {
    input = derivations.input_at(length, draw.rank_below(edit rng, total))
    tokens = input.map(token => token[..])
    found = derived.check(plan, tokens, length)
    tally.add(found)
    Console.print(tokens.join(" "))
    write_out()
    if found is not :one_parse {
      io.print_error(report.on_line(line_number, report.verdict(facts.grammar, tokens, found)))
    }
  }

  io.print_error(report.summary(tally))
  Outcome.from_tally(tally)
}
