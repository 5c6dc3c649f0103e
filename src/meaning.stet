// What it means for a grammar to have a tree, and a number of trees. This is only for claims, and
// says nothing of how trees are found.
part proofs/covering, proofs/reaching

import ./count { Count }
import ./grammar { Grammar, Symbol }
import ./tree

// What's matched: a sample, any tokens at all, or a sample's first tokens and then any at all.
pub spec type Input = sample([Str]) | anything | beginning(tokens: [Str], count: Int)

pub spec fn Input.takes(self, at: Int, token: Text) -> Bool {
  match self {
    :sample(tokens) => 0 <= at < tokens.size and tokens[at] == token
    :anything => true
    :beginning(tokens, count) => at >= count or (0 <= at < tokens.size and tokens[at] == token)
  }
}

// Replacing the leftmost name in `symbols` by each of the rules in turn leaves tokens that match
// the input from `from` up to `to`. For a sample that's `tree.derives`, as `covers_is_derives`
// shows.
pub spec fn Input.covers(
  self,
  grammar: Grammar,
  symbols: [Symbol],
  rules: [Size],
  from: Int,
  to: Int,
) -> Bool {
  decreases (rules.size, symbols.size)
  claim if result { from <= to }

  if symbols.size == 0 { return rules.size == 0 and from == to }
  match symbols[0] {
    :token(token) => @takes(from, token) and @covers(grammar, symbols[1..], rules, from + 1, to)
    :name(name) => rules.size > 0
      and rules[0] < grammar.rules.size
      and grammar.rules[rules[0]].name == name
      and @covers(grammar, grammar.rules[rules[0]].symbols + symbols[1..], rules[1..], from, to)
  }
}

// A derivation's rules, and where its tokens end.
pub spec data Derivation { rules: [Size], to: Int }

// Some derivation of the symbols matches the input from `from`, at least as far as `end`.
pub spec fn Input.reaches(self, grammar: Grammar, symbols: [Symbol], from: Int, end: Int) -> Bool {
  opaque

  any found: Derivation {
    found.to >= end and @covers(grammar, symbols, found.rules, from, found.to)
  }
}

// The symbols derive some input, which may be the empty one.
pub spec fn matches_something(grammar: Grammar, symbols: [Symbol]) -> Bool {
  Input.anything.reaches(grammar, symbols, 0, 0)
}

// Some input with a parse begins with the first `count` of these tokens.
pub spec fn can_begin(grammar: Grammar, tokens: [Str], count: Int) -> Bool {
  Input.beginning(tokens, count).reaches(grammar, [:name(grammar.start)], 0, count)
}

// Some longer input with a parse begins with all of these tokens.
pub spec fn can_go_on(grammar: Grammar, tokens: [Str]) -> Bool {
  Input.beginning(tokens, tokens.size).reaches(grammar, [:name(grammar.start)], 0, tokens.size + 1)
}

// Some input with a parse begins with the first `count` tokens, unless none has a parse at all, and
// none begins with more of them.
pub spec fn is_progress(grammar: Grammar, tokens: [Str], count: Int) -> Bool {
  count <= tokens.size
    and (can_begin(grammar, tokens, count)
      or not matches_something(grammar, [:name(grammar.start)]))
    and (count == tokens.size or not can_begin(grammar, tokens, count + 1))
}

// The trees of one name over one part of the input.
pub spec data Goal { grammar: Grammar, input: Input, name: Size, from: Size, to: Size }

pub spec fn parses_of(grammar: Grammar, tokens: [Str]) -> Goal {
  Goal { grammar, input: :sample(tokens), name: grammar.start, from: 0, to: tokens.size }
}

pub spec fn derivations_of(grammar: Grammar, length: Size) -> Goal {
  Goal { grammar, input: :anything, name: grammar.start, from: 0, to: length }
}

pub spec fn Goal.has_tree(self, rules: [Size]) -> Bool {
  @input.covers(@grammar, [:name(@name)], rules, @from, @to)
}

// With these, `every` and `any` aren't limited to what fits in a machine.
pub spec data Unbounded { value: Int }
pub spec data Trees { list: [[Size]] }

pub spec fn Goal.has_trees(self, trees: Trees) -> Bool {
  trees.list.all_distinct(rules => rules) and every rules in trees.list { @has_tree(rules) }
}

pub spec fn Goal.has_at_least(self, number: Int) -> Bool {
  opaque

  any trees: Trees { trees.list.size >= number and @has_trees(trees) }
}

pub spec fn Goal.has_exactly(self, number: Int) -> Bool {
  @has_at_least(number) and not @has_at_least(number + 1)
}

pub spec fn Goal.is_infinite(self) -> Bool {
  every number: Unbounded { @has_at_least(number.value) }
}

pub spec fn Goal.has_count(self, count: Count) -> Bool {
  match count {
    :finite(number) => @has_exactly(number.value())
    :infinite => @is_infinite()
  }
}
