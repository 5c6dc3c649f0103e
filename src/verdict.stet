// Decides what to say about one input.
import big { Nat }
import ./ambiguity { Ambiguity }
import ./chart { Plan }
import ./cycle { Cycle }
import ./grammar { Grammar }
import ./meaning { can_begin, can_go_on, matches_something }

pub type Verdict =
  | no_parse(Obstacle)
  | one_parse
  | ambiguous(count: Nat, shortest: Ambiguity)
  | infinite(cycle: Cycle, shortest: Ambiguity)

// Returns where the readings part ways, if there are several.
pub fn Verdict.ambiguity(self) -> read Ambiguity? {
  match self {
    :no_parse(_) | :one_parse => none
    :ambiguous(_, shortest) | :infinite(_, shortest) => shortest
  }
}

// Why an input has no parse.
pub type Obstacle =
  | unmatched_start  // The start name matches nothing.
  // Some valid input begins with the tokens before this one, but none goes on with it. It's known
  // if any rule has it, even an unused one.
  | token(at: Size, is_known: Bool)
  | early_end  // Some longer input has a parse.

pub spec fn Obstacle.is_true_of(self, grammar: Grammar, tokens: [Str]) -> Bool {
  match self {
    :unmatched_start => not matches_something(grammar, [:name(grammar.start)])
    :token(at, _) =>
      at < tokens.size and can_begin(grammar, tokens, at) and not can_begin(grammar, tokens, at + 1)
    :early_end => can_go_on(grammar, tokens)
  }
}

pub fn of(plan: Plan, tokens: [Str]) -> Verdict {
  spec parses = meaning.parses_of(plan.facts.grammar, tokens)
  claim match result {
    :no_parse(_) => parses.has_exactly(0)
    :one_parse => parses.has_exactly(1)
    :ambiguous(count, _) => parses.has_exactly(count.value()) and count.value() >= 2
    :infinite(_, _) => parses.is_infinite()
  }

  claim if result is :no_parse(reason) { reason.is_true_of(plan.facts.grammar, tokens) }
  claim if result is :ambiguous(_, shortest) { shortest.has_two_trees(plan.facts.grammar, tokens) }
  claim if result is :infinite(_, shortest) { shortest.has_two_trees(plan.facts.grammar, tokens) }

  parsed = chart.parse(plan, tokens)
  root = parsed.root else {
    proof plan.whole(tokens).no_node_means_no_tree(parsed.forest, parses)
    if not plan.facts.has_valid_input() { return :no_parse(:unmatched_start) }
    if tokens.get(parsed.progress) is some(blamed) {
      return :no_parse(:token(parsed.progress, plan.tokens.has(blamed)))
    }

    proof meaning.unparsed_beginning_goes_on(plan.facts.grammar, tokens)
    return :no_parse(:early_end)
  }

  // A span that no whole parse uses doesn't make the input ambiguous.
  reachable = parsed.forest.reachable_from([root])
  counts = parsed.forest.count_trees(reachable)
  proof plan.whole(tokens).count_is_exact(parsed.forest, root, parses, counts[root])
  if counts[root].is_one() { return :one_parse }

  shortest = ambiguity.shortest(plan.facts.grammar, tokens, parsed.forest, reachable)
  match counts[root] {
    :finite(count) => :ambiguous(count, shortest)
    :infinite => :infinite(cycle.find(parsed.forest, counts, root), shortest)
  }
}

// How many inputs had each verdict.
pub data Tally { one_parse: Int = 0, ambiguous: Int = 0, no_parse: Int = 0 }

pub fn Tally.total(self) -> Int { @one_parse + @ambiguous + @no_parse }

pub fn Tally.add(edit self, verdict: Verdict) {
  // Only a real ambiguity takes the warning out of a summary.
  claim @ambiguous == old @ambiguous + if verdict is :no_parse(_) | :one_parse { 0 } else { 1 }

  match verdict {
    :no_parse(_) => @no_parse += 1
    :one_parse => @one_parse += 1
    :ambiguous(_, _) | :infinite(_, _) => @ambiguous += 1
  }
}
