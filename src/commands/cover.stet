// The cover command, which tries every chain of rules, and groups the ambiguities by cause. Only
// the inputs go to standard output, so that it can be used as a file of samples.
import io
import ../causes
import ../chains
import ../chart { Plan }
import ../facts { Facts }
import ../nesting
import ../options { Positive }
import ../outcome { Outcome, write_out }
import ../phrases { Phrasebook }
import ../report
import ../verdict

pub fn run(facts: Facts, depth: Positive) -> Outcome {
  claim if succeeds and result == :passed {
    any io.print_error(text) returned _ { text.ends_with(report.no_proof) }
  }

  claim if succeeds and result == :passed { verdict.of returned _ }

  grammar = facts.grammar
  if not facts.has_valid_input() {
    io.print_error(report.nothing_to_cover(grammar))
    return :no_parse
  }

  book = Phrasebook(facts)
  inputs = chains.first_inputs(book, depth)
  proof nesting.covering_takes_an_input(grammar, depth, inputs)
  for tokens in inputs { Console.print(tokens.join(" ")) }
  write_out()

  io.print_error(report.chain_count(depth, chains.count(facts, depth)))
  for at, rule in grammar.rules {
    if not facts.is_used[at] { io.print_error(report.unused(grammar, rule)) }
  }

  found = causes.find(Plan(facts), inputs)
  for at, cause in found.by_cause.entry_list() {
    io.print_error(report.cause(grammar, inputs, at + 1, cause.key, cause.value))
  }

  io.print_error(report.summary(found.tally))
  Outcome.from_tally(found.tally)
}
