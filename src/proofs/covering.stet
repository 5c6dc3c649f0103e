// Derivations can be joined and split.
part of meaning

pub proof fn covers_is_derives(
  grammar: Grammar,
  tokens: [Str],
  symbols: [Symbol],
  rules: [Size],
  from: Int,
  to: Int,
) {
  require 0 <= from <= to <= tokens.size
  decreases (rules.size, symbols.size)
  claim Input.sample(tokens).covers(grammar, symbols, rules, from, to)
    == tree.derives(grammar, symbols, rules, tokens[from..to])

  if symbols.size == 0 { return }
  if symbols[0] is :token(_) {
    if from < to {
      covers_is_derives(grammar, tokens, symbols[1..], rules, from + 1, to)
    }
  } else {
    if rules.size > 0 and rules[0] < grammar.rules.size {
      expanded = grammar.rules[rules[0]].symbols + symbols[1..]
      covers_is_derives(grammar, tokens, expanded, rules[1..], from, to)
    }
  }
}
