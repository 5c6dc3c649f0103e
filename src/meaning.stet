// What it means for a grammar to have a tree. This is only for claims, and says nothing of how
// trees are found.
part proofs/covering

import ./grammar { Grammar, Symbol }
import ./tree

// What's matched: a sample, or this many places that each take any token.
pub spec type Input = sample([Str]) | anything(Int)

pub spec fn Input.size(self) -> Int {
  match self {
    :sample(tokens) => tokens.size
    :anything(size) => size
  }
}

pub spec fn Input.takes(self, at: Int, token: Text) -> Bool {
  match self {
    :sample(tokens) => 0 <= at < tokens.size and tokens[at] == token
    :anything(_) => true
  }
}

// Replacing the leftmost name in `symbols` by each of the rules in turn leaves tokens that match
// the input from `from` up to `to`. For a sample that's `tree.derives`, as `covers_is_derives`
// shows.
pub spec fn Input.covers(
  self,
  grammar: Grammar,
  symbols: [Symbol],
  rules: [Size],
  from: Int,
  to: Int,
) -> Bool {
  decreases (rules.size, symbols.size)
  claim if result { from <= to }

  if symbols.size == 0 { return rules.size == 0 and from == to }
  match symbols[0] {
    :token(token) => @takes(from, token) and @covers(grammar, symbols[1..], rules, from + 1, to)
    :name(name) => rules.size > 0
      and rules[0] < grammar.rules.size
      and grammar.rules[rules[0]].name == name
      and @covers(grammar, grammar.rules[rules[0]].symbols + symbols[1..], rules[1..], from, to)
  }
}
