// Checks some valid inputs, and groups the ambiguous ones by the rules at the top of their
// readings.
import ./chart { Plan }
import ./meaning { parses_of }
import ./verdict { Tally, Verdict }

// The positions of the inputs that share a cause, and the verdict on the first of them.
pub data Group { inputs: List<Size>, first: Verdict }

// A cause is a list of rules. They're in the order of their first inputs.
pub data Findings { by_cause: Map<List<Size>, Group>, tally: Tally }

// How many times the input at this position is counted, over all the causes.
pub spec fn times_counted(by_cause: Map<List<Size>, Group>, at: Size) -> Int {
  by_cause.values().sum(group => group.inputs.count_of(at))
}

// Each ambiguous input among the first `count` is counted exactly once, and nothing else is.
pub spec fn counts_once(
  plan: Plan,
  inputs: [List<Str>],
  count: Int,
  by_cause: Map<List<Size>, Group>,
) -> Bool {
  every at: Size {
    is_ambiguous =
      at < count and at < inputs.size and parses_of(plan.facts.grammar, inputs[at]).has_at_least(2)
    times_counted(by_cause, at) == if is_ambiguous { 1 } else { 0 }
  }
}

pub fn find(plan: Plan, inputs: [List<Str>]) -> Findings {
  claim counts_once(plan, inputs, inputs.size, result.by_cause)
  claim result.tally.ambiguous == result.by_cause.values().sum(group => group.inputs.size)
  claim inputs.is_empty() or verdict.of returned _

  var by_cause = Map<List<Size>, Group>(), tally = Tally {}
  for at, tokens in inputs {
    invariant counts_once(plan, inputs, at, by_cause)
    invariant tally.ambiguous == by_cause.values().sum(group => group.inputs.size)

    found = verdict.of(plan, tokens)
    if found is :no_parse(_) { panic("a valid input parses") }
    prove (found is not :one_parse) == parses_of(plan.facts.grammar, tokens).has_at_least(2)
    tally.add(found)
    shown = found.ambiguity() else continue
    if edit by_cause.get(shown.top_rules) is some(group) {
      group.inputs.push(at)
    } else {
      by_cause[shown.top_rules] = Group { inputs: [at], first: found }
    }
  }

  Findings { by_cause, tally }
}
