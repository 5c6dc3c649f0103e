// The rules command, which lists the rules with the labels that trees use.
import ../grammar { Grammar }
import ../outcome { Outcome }
import ../report

pub fn run(grammar: Grammar) -> Outcome {
  for rule in grammar.rules { Console.print(report.listed_rule(grammar, rule)) }
  :passed
}
