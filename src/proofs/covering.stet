// Derivations can be joined and split.
part of meaning

pub proof fn covers_is_derives(
  grammar: Grammar,
  tokens: [Str],
  symbols: [Symbol],
  rules: [Size],
  from: Int,
  to: Int,
) {
  require 0 <= from <= to <= tokens.size
  decreases (rules.size, symbols.size)
  claim Input.sample(tokens).covers(grammar, symbols, rules, from, to)
    == tree.derives(grammar, symbols, rules, tokens[from..to])

  if symbols.size == 0 { return }
  if symbols[0] is :token(_) {
    if from < to {
      covers_is_derives(grammar, tokens, symbols[1..], rules, from + 1, to)
    }
  } else {
    if rules.size > 0 and rules[0] < grammar.rules.size {
      expanded = grammar.rules[rules[0]].symbols + symbols[1..]
      covers_is_derives(grammar, tokens, expanded, rules[1..], from, to)
    }
  }
}

pub proof fn Input.join(
  self,
  grammar: Grammar,
  front: [Symbol],
  back: [Symbol],
  front_rules: [Size],
  back_rules: [Size],
  from: Int,
  middle: Int,
  to: Int,
) {
  require @covers(grammar, front, front_rules, from, middle)
  require @covers(grammar, back, back_rules, middle, to)
  decreases (front_rules.size, front.size)
  claim @covers(grammar, front + back, front_rules + back_rules, from, to)

  if front.size == 0 { return }
  if front[0] is :token(_) {
    @join(grammar, front[1..], back, front_rules, back_rules, from + 1, middle, to)
  } else {
    expanded = grammar.rules[front_rules[0]].symbols + front[1..]
    @join(grammar, expanded, back, front_rules[1..], back_rules, from, middle, to)
  }
}

// How many rules and tokens it takes to derive some symbols.
pub spec data Extent { rules: Int, tokens: Int }

pub spec fn extent(grammar: Grammar, symbols: [Symbol], rules: [Size]) -> Extent {
  decreases (rules.size, symbols.size)
  claim 0 <= result.rules <= rules.size, result.tokens >= 0

  if symbols.first() is some(:token(_)) {
    rest = extent(grammar, symbols[1..], rules)
    Extent { ..rest, tokens: rest.tokens + 1 }
  } else if symbols.size > 0 and rules.size > 0 and rules[0] < grammar.rules.size {
    rest = extent(grammar, grammar.rules[rules[0]].symbols + symbols[1..], rules[1..])
    Extent { ..rest, rules: rest.rules + 1 }
  } else {
    Extent { rules: 0, tokens: 0 }
  }
}

pub proof fn Input.split(
  self,
  grammar: Grammar,
  front: [Symbol],
  back: [Symbol],
  rules: [Size],
  from: Int,
  to: Int,
) {
  require @covers(grammar, front + back, rules, from, to)
  decreases (rules.size, front.size)

  spec cut = extent(grammar, front, rules)
  claim @covers(grammar, front, rules[..cut.rules], from, from + cut.tokens)
  claim @covers(grammar, back, rules[cut.rules..], from + cut.tokens, to)

  if front.size == 0 { return }
  if front[0] is :token(_) {
    @split(grammar, front[1..], back, rules, from + 1, to)
  } else {
    @split(grammar, grammar.rules[rules[0]].symbols + front[1..], back, rules[1..], from, to)
  }
}
