// Loads the grammar that the command line names, and warns about it. notation.stet has its syntax.
import cli
import io
import ./grammar { Grammar }
import ./matching
import ./notation
import ./outcome { BadInput }
import ./report

pub fn load(file: cli.File, start: Text?) -> Grammar {
  text = io.read_text(file.path())
  var loaded = notation.read(text.trim_prefix(notation.byte_order_mark)) catch e {
    fail BadInput { message: "{file.text()}:{e.line}:{e.column}: {e.message}" }
  }

  warn_of_unmatched_names(loaded)
  if start is some(name) {
    loaded.start = loaded.names.find(name)
      else fail BadInput { message: "{file.text()} has no rule for {name}" }
  }

  loaded
}

fn warn_of_unmatched_names(grammar: Grammar) {
  matches = matching.by_name(grammar)
  for rule in grammar.rules {
    if rule.number == 1 and not matches[rule.name] {
      io.print_error(report.unmatched_warning(grammar, rule))
    }
  }
}
