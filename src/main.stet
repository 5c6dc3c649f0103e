// The command line, and all reading and writing. The other modules use no ports.
import cli
import io
import system
import ./grammar { Grammar }
import ./notation

// Counts a grammar's parses, locates ambiguity and generates test inputs.
data Options {
  start: Text?,  // the name to start from, in place of the grammar's first
  command: Command,
}

type Command =
  | rules(grammar: cli.File)  // list the grammar's rules, with the numbers that trees use

Options is cli.Cli { start as "--start NAME", command as "COMMAND" }

table Outcome | exit_code: u8 {
  passed      | 0
  failed      | 2
}

// A mistake in what the user supplied.
type BadInput { message: Text }

fn load_grammar(file: cli.File, start: Text?) -> Grammar {
  text = io.read_text(file.path())
  var loaded = notation.read(text.trim_prefix("\u{feff}")) catch e {
    fail BadInput { message: "{file.text()}:{e.line}:{e.column}: {e.message}" }
  }

  if start is some(name) {
    loaded.start = loaded.names.find(name)
      else fail BadInput { message: "{file.text()} has no rule for {name}" }
  }

  loaded
}

fn list_rules(grammar: Grammar) -> Outcome {
  for rule in grammar.rules {
    Console.print(
      "{grammar.names[rule.name]}#{rule.number}, line {rule.line}: {grammar.rule_text(rule)}"
    )
  }

  :passed
}

fn run(options: Options) -> Outcome {
  match options.command {
    :rules(file) => list_rules(load_grammar(file, options.start))
  }
}

fn main() -> u8 {
  options = cli.read<Options>("parses") catch e { return cli.report(e) }
  outcome = run(options) catch e {
    message = match e {
      BadInput(bad) => bad.message
      io.Error(error) => error.unquoted()
    }

    return io.report(Outcome.failed.exit_code, "parses: {system.unquoted_line(message)}")
  }

  outcome.exit_code
}
