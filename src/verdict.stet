// Decides what to say about one input.
import big { Nat }
import ./ambiguity { Ambiguity }
import ./chart
import ./count { Count }
import ./cycle { Cycle }
import ./grammar { Grammar }

pub type Verdict =
  | no_parse(progress: Size)  // Holds how many tokens were matched.
  | one_parse
  | ambiguous(count: Nat, shortest: Ambiguity)
  | infinite(cycle: Cycle, shortest: Ambiguity)

pub fn of(grammar: Grammar, tokens: [Str]) -> Verdict {
  claim if result is :ambiguous(_, shortest) { shortest.has_two_trees(grammar, tokens) }
  claim if result is :infinite(_, shortest) { shortest.has_two_trees(grammar, tokens) }

  parsed = chart.parse(grammar, tokens)
  root = parsed.root else return :no_parse(parsed.progress)

  // A span that no whole parse uses doesn't make the input ambiguous.
  used = parsed.forest.used_by([root])
  counts = parsed.forest.count_trees(used)
  if counts[root] == Count.of(1) { return :one_parse }

  shortest = ambiguity.shortest(grammar, tokens, parsed.forest, used)
  match counts[root] {
    :finite(count) => :ambiguous(count, shortest)
    :infinite => :infinite(cycle.find(parsed.forest, counts, root), shortest)
  }
}

// How many inputs had each verdict.
pub data Tally { one_parse: Int = 0, ambiguous: Int = 0, no_parse: Int = 0 }

pub fn Tally.add(edit self, verdict: Verdict) {
  match verdict {
    :no_parse(_) => @no_parse += 1
    :one_parse => @one_parse += 1
    :ambiguous(_, _) | :infinite(_, _) => @ambiguous += 1
  }
}
