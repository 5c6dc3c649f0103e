// Derivations can be joined and split.
part of meaning

pub proof fn covers_is_derives(
  grammar: Grammar,
  tokens: [Str],
  symbols: [Symbol],
  rules: [Size],
  from: Int,
  to: Int,
) {
  require 0 <= from <= to <= tokens.size
  decreases (rules.size, symbols.size)
  claim Input.sample(tokens).covers(grammar, symbols, rules, from, to)
    == tree.derives(grammar, symbols, rules, tokens[from..to])

  if symbols.size == 0 { return }
  if symbols[0] is :token(_) {
    if from < to {
      covers_is_derives(grammar, tokens, symbols[1..], rules, from + 1, to)
    }
  } else {
    if rules.size > 0 and rules[0] < grammar.rules.size {
      expanded = grammar.rules[rules[0]].symbols + symbols[1..]
      covers_is_derives(grammar, tokens, expanded, rules[1..], from, to)
    }
  }
}

pub proof fn Input.join(
  self,
  grammar: Grammar,
  front: [Symbol],
  back: [Symbol],
  front_rules: [Size],
  back_rules: [Size],
  from: Int,
  middle: Int,
  to: Int,
) {
  require @covers(grammar, front, front_rules, from, middle)
  require @covers(grammar, back, back_rules, middle, to)
  decreases (front_rules.size, front.size)
  claim @covers(grammar, front + back, front_rules + back_rules, from, to)

  if front.size == 0 { return }
  if front[0] is :token(_) {
    @join(grammar, front[1..], back, front_rules, back_rules, from + 1, middle, to)
  } else {
    expanded = grammar.rules[front_rules[0]].symbols + front[1..]
    @join(grammar, expanded, back, front_rules[1..], back_rules, from, middle, to)
  }
}
