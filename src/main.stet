// The command line, and all reading and writing. The other modules use no ports.
import cli
import io
import system
import ./causes
import ./chains
import ./chart { Plan }
import ./commands/count_lengths
import ./commands/count_samples
import ./commands/count_spans
import ./commands/generate
import ./commands/list_rules
import ./draw
import ./grammar { Grammar }
import ./grammar_file
import ./nesting
import ./options { Options, Positive }
import ./outcome { BadInput, Outcome, write_out }
import ./phrases { Firsts }
import ./report
import ./spans
import ./verdict

// As with generate, only the inputs go to standard output.
fn cover(grammar: Grammar, depth: Positive) -> Outcome {
  claim if succeeds and result == :passed {
    any io.print_error(text) returned _ { text.ends_with(report.no_proof) }
  }

  claim if succeeds and result == :passed { verdict.of returned _ }

  plan = Plan(grammar)
  if not plan.matches[grammar.start] {
    io.print_error("There is nothing to cover: {report.matches_nothing(grammar, grammar.start)}.")
    return :no_parse
  }

  firsts = Firsts(grammar)
  inputs = chains.first_inputs(firsts, depth)
  proof nesting.covering_takes_an_input(grammar, depth, inputs)
  for tokens in inputs { Console.print(tokens.join(" ")) }
  write_out()

  io.print_error("Chains to depth {depth}: {chains.count(grammar, firsts.is_used, depth)}.")
  for at, rule in grammar.rules {
    if not firsts.is_used[at] { io.print_error(report.unused(grammar, rule)) }
  }

  found = causes.find(plan, inputs)
  for at, cause in found.by_cause.entry_list() {
    io.print_error(report.cause(grammar, inputs, at + 1, cause.key, cause.value))
  }

  io.print_error(report.summary(found.tally))
  Outcome.from_tally(found.tally)
}

spec fn is_written_out() -> Bool {
  after Console.print(_) returned _ { Stdout.flush called }
}

fn run(options: Options) -> Outcome {
  // A run may be stopped during any parse or draw, and mustn't lose what it had printed by then.
  claim before verdict.of(_, _) { is_written_out() }
  claim before spans.count_all(_, _) { is_written_out() }
  claim before draw.rank_below(_, _) { is_written_out() }

  // A command that checks inputs never passes without having checked one.
  claim if succeeds and result == :passed and options.command is not :lengths(_, _) | :rules(_) {
    verdict.of returned _ or spans.count_all returned _
  }

  match options.command {
    :count(file, samples, wanted) =>
      count_samples.run(grammar_file.load(file, options.start), samples, wanted.max_tokens)
    :spans(file, samples, wanted) =>
      count_spans.run(grammar_file.load(file, options.start), samples, wanted.max_tokens)
    :lengths(file, wanted) =>
      count_lengths.run(grammar_file.load(file, options.start), wanted.up_to)
    :generate(file, wanted) => generate.run(grammar_file.load(file, options.start), wanted)
    :cover(file, wanted) => cover(grammar_file.load(file, options.start), wanted.depth)
    :rules(file) => list_rules.run(grammar_file.load(file, options.start))
  }
}

pub fn main() -> u8 {
  options = cli.read<Options>("parses") catch e { return cli.report(e) }
  outcome = run(options) catch e {
    message = match e {
      BadInput(bad) => bad.message
      io.Error(error) => error.unquoted()
    }

    return io.report(Outcome.failed.exit_code, "parses: {system.unquoted_line(message)}")
  }

  outcome.exit_code
}
