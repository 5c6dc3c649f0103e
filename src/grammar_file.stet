// Loads the grammar that the command line names, and warns about it. notation.stet has its syntax.
import cli
import io
import ./facts { Facts }
import ./grammar { Grammar }
import ./matching
import ./notation
import ./outcome { BadInput }
import ./report

pub fn load(file: cli.File, start: Text?) -> Facts {
  facts = Facts(read(file, start))
  report_mistakes(facts.grammar, facts.matches, file, start)
  facts
}

// This is for rules, which only lists the grammar, and shouldn't pay for facts that it doesn't use.
pub fn load_without_facts(file: cli.File, start: Text?) -> Grammar {
  grammar = read(file, start)
  report_mistakes(grammar, matching.by_name(grammar), file, start)
  grammar
}

// A start that has no rule is ignored here, since its refusal has to come after the warnings.
fn read(file: cli.File, start: Text?) -> Grammar {
  text = io.read_text(file.path())
  var grammar = notation.read(text.trim_prefix(notation.byte_order_mark)) catch e {
    fail BadInput { message: "{file.text()}:{e.line}:{e.column}: {e.message}" }
  }

  if start is some(name) and grammar.names.find(name) is some(found) { grammar.start = found }
  grammar
}

// Warns about each name that matches nothing, and then refuses a start that has no rule.
fn report_mistakes(grammar: Grammar, matches: [Bool], file: cli.File, start: Text?) {
  for rule in grammar.rules {
    if rule.number == 1 and not matches[rule.name] {
      io.print_error(report.unmatched_warning(grammar, rule))
    }
  }

  if start is some(name) and grammar.names[grammar.start] != name {
    fail BadInput { message: "{file.text()} has no rule for {name}" }
  }
}
