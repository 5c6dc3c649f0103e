// Decides what to say about one input.
import ./chart
import ./count { Count }
import ./grammar { Grammar }

pub type Verdict =
  | no_parse(progress: Size)  // Holds how many tokens were matched.
  | one_parse
  | ambiguous(count: Count)

pub fn of(grammar: Grammar, tokens: [Str]) -> Verdict {
  parsed = chart.parse(grammar, tokens)
  root = parsed.root else return :no_parse(parsed.progress)
  used = parsed.forest.used_by([root])
  counts = parsed.forest.count_trees(used)
  if counts[root] == Count.of(1) { :one_parse } else { :ambiguous(counts[root]) }
}

// How many inputs had each verdict.
pub data Tally { one_parse: Int = 0, ambiguous: Int = 0, no_parse: Int = 0 }

pub fn Tally.add(edit self, verdict: Verdict) {
  match verdict {
    :no_parse(_) => @no_parse += 1
    :one_parse => @one_parse += 1
    :ambiguous(_) => @ambiguous += 1
  }
}
