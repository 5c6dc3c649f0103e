// Checks the inputs that lengths and generate derive, by parsing them as samples.
import ./chart { Plan }
import ./facts { Facts }
import ./lengths { Derivations }
import ./report
import ./verdict { Verdict }

// Returns the verdict on an input that was derived to have this length.
pub fn check(plan: Plan, tokens: [Str], length: Size) -> Verdict {
  found = verdict.of(plan, tokens)
  if tokens.size != length or found is :no_parse(_) {
    panic("a derivation of a length has that length, and parses")
  }

  found
}

// An infinite count is a report of ambiguity, so it needs an input and two trees like any other.
pub fn endless_example(facts: Facts, derivations: Derivations, length: Size) -> Text {
  input = derivations.endless_input(length)
  tokens = input.map(token => token[..])
  found = check(Plan(facts), tokens, length)
  if found is not :infinite(_, _) { panic("an infinite length's example has infinite parses") }
  report.example(facts.grammar, tokens, found)
}
