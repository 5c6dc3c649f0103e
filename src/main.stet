// Runs the command that the command line names, and turns how it ends into an exit code.
import cli
import io
import system
import ./commands/count_lengths
import ./commands/count_samples
import ./commands/count_spans
import ./commands/cover
import ./commands/generate
import ./commands/list_rules
import ./draw
import ./grammar_file
import ./options { Options }
import ./outcome { BadInput, Outcome }
import ./spans
import ./verdict

spec fn is_written_out() -> Bool {
  after Console.print(_) returned _ { Stdout.flush called }
}

fn run(options: Options) -> Outcome {
  // A run may be stopped during any parse or draw, and mustn't lose what it had printed by then.
  claim before verdict.of(_, _) { is_written_out() }
  claim before spans.count_all(_, _) { is_written_out() }
  claim before draw.rank_below(_, _) { is_written_out() }

  // A command that checks inputs never passes without having checked one.
  claim if succeeds and result == :passed and options.command is not :lengths(_, _) | :rules(_) {
    verdict.of returned _ or spans.count_all returned _
  }

  match options.command {
    :count(file, samples, wanted) =>
      count_samples.run(grammar_file.load(file, options.start), samples, wanted.max_tokens)
    :spans(file, samples, wanted) =>
      count_spans.run(grammar_file.load(file, options.start), samples, wanted.max_tokens)
    :lengths(file, wanted) =>
      count_lengths.run(grammar_file.load(file, options.start), wanted.up_to)
    :generate(file, wanted) => generate.run(grammar_file.load(file, options.start), wanted)
    :cover(file, wanted) => cover.run(grammar_file.load(file, options.start), wanted.depth)
    :rules(file) => list_rules.run(grammar_file.load_without_facts(file, options.start))
  }
}

pub fn main() -> u8 {
  options = cli.read<Options>("parses") catch e { return cli.report(e) }
  outcome = run(options) catch e {
    message = match e {
      BadInput(bad) => bad.message
      io.Error(error) => error.unquoted()
    }

    return io.report(Outcome.failed.exit_code, "parses: {system.unquoted_line(message)}")
  }

  outcome.exit_code
}
