// Checks some valid inputs, and groups the ambiguous ones by the rules at the top of their
// readings.
import ./chart { Plan }
import ./verdict { Tally, Verdict }

// The positions of the inputs that share a cause, and the verdict on the first of them.
pub data Group { inputs: List<Size>, first: Verdict }

// A cause is a list of rules. They're in the order of their first inputs.
pub data Findings { by_cause: Map<List<Size>, Group>, tally: Tally }

pub fn find(plan: Plan, inputs: [List<Str>]) -> Findings {
  var by_cause = Map<List<Size>, Group>(), tally = Tally {}
  for at, tokens in inputs {
    found = verdict.of(plan, tokens)
    if found is :no_parse(_) { panic("a valid input parses") }
    tally.add(found)
    shown = found.ambiguity() else continue
    if edit by_cause.get(shown.top_rules) is some(group) {
      group.inputs.push(at)
    } else {
      by_cause[shown.top_rules] = Group { inputs: [at], first: found }
    }
  }

  Findings { by_cause, tally }
}
