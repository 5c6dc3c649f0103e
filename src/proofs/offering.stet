// Why each symbol's phrase is one that it derives, and is as short as any.
part of phrases

spec fn are_known(by_symbol: Map<Symbol, Phrase>, symbols: [Symbol]) -> Bool {
  every symbol in symbols { by_symbol.has(symbol) }
}

spec fn phrase_of(by_symbol: Map<Symbol, Phrase>, symbol: Symbol) -> [u32] {
  if by_symbol.get(symbol) is some(phrase) { phrase } else { [] }
}

spec fn joined(by_symbol: Map<Symbol, Phrase>, symbols: [Symbol]) -> [u32] {
  symbols.flat_map(symbol => phrase_of(by_symbol, symbol))
}

spec fn token_of(tokens: [Text], rank: u32) -> Str {
  if rank < tokens.size { tokens[rank] } else { "" }
}

spec fn spelled(tokens: [Text], phrase: [u32]) -> [Str] {
  phrase.map(rank => token_of(tokens, rank))
}

pub spec fn Phrasebook.knows(self, symbols: [Symbol]) -> Bool { are_known(@by_symbol, symbols) }

pub spec fn Phrasebook.first(self, symbols: [Symbol]) -> [u32] { joined(@by_symbol, symbols) }

pub spec fn Phrasebook.spelled(self, phrase: [u32]) -> [Str] { spelled(@tokens, phrase) }

spec fn are_derived(grammar: Grammar, tokens: [Text], by_symbol: Map<Symbol, Phrase>) -> Bool {
  every symbol: Symbol {
    if by_symbol.get(symbol) is some(phrase) { yields(grammar, [symbol], spelled(tokens, phrase)) }
  }
}

spec fn are_offered(grammar: Grammar, tokens: [Text], offers: [Offer]) -> Bool {
  every offer in offers {
    yields(grammar, [:name(offer.name)], spelled(tokens, offer.phrase))
  }
}

spec fn Offer.is_from(self, rule: Rule, by_symbol: Map<Symbol, Phrase>) -> Bool {
  @name == rule.name
    and are_known(by_symbol, rule.symbols)
    and @phrase == joined(by_symbol, rule.symbols)
}

spec fn has_token(by_symbol: Map<Symbol, Phrase>, symbol: Symbol) -> Bool {
  symbol is :name(_) or phrase_of(by_symbol, symbol).size == 1
}

spec fn has_tokens(grammar: Grammar, by_symbol: Map<Symbol, Phrase>) -> Bool {
  every rule in grammar.rules {
    every symbol in rule.symbols { has_token(by_symbol, symbol) }
  }
}

// The rule has no shorter phrase for its name than one that's known or on offer.
spec fn is_met(rule: Rule, by_symbol: Map<Symbol, Phrase>, offers: [Offer]) -> Bool {
  size = joined(by_symbol, rule.symbols).size
  not are_known(by_symbol, rule.symbols)
    or (by_symbol.get(:name(rule.name)) is some(known) and known.size <= size)
    or any offer in offers { offer.name == rule.name and offer.phrase.size <= size }
}

spec fn are_met(
  grammar: Grammar,
  is_used: [Bool],
  by_symbol: Map<Symbol, Phrase>,
  offers: [Offer],
  due: [Size],
) -> Bool {
  is_used.size == grammar.rules.size and every at, rule in grammar.rules {
    not is_used[at] or (any each in due { each == at }) or is_met(rule, by_symbol, offers)
  }
}

spec fn is_settled(grammar: Grammar, is_used: [Bool], by_symbol: Map<Symbol, Phrase>) -> Bool {
  has_tokens(grammar, by_symbol) and are_met(grammar, is_used, by_symbol, [], [])
}

proof fn rank_spells_token(grammar: Grammar, tokens: [Text], rank: u32) {
  require rank < tokens.size
  claim yields(grammar, [:token(tokens[rank])], spelled(tokens, [rank]))

  nesting.yields_by(grammar, [:token(tokens[rank])], Witness { rules: [] }, spelled(tokens, [rank]))
}

proof fn joins_alike(a: Map<Symbol, Phrase>, b: Map<Symbol, Phrase>, symbols: [Symbol]) {
  require every symbol in symbols { phrase_of(a, symbol) == phrase_of(b, symbol) }
  claim joined(a, symbols) == joined(b, symbols)
}

proof fn joined_is_derived(
  grammar: Grammar,
  tokens: [Text],
  by_symbol: Map<Symbol, Phrase>,
  symbols: [Symbol],
) {
  require are_derived(grammar, tokens, by_symbol), are_known(by_symbol, symbols)
  decreases symbols.size
  claim yields(grammar, symbols, spelled(tokens, joined(by_symbol, symbols)))

  if symbols.size == 0 {
    nesting.yields_by(
      grammar,
      symbols,
      Witness { rules: [] },
      spelled(tokens, joined(by_symbol, symbols)),
    )
    return
  }

  (front, back) = (phrase_of(by_symbol, symbols[0]), joined(by_symbol, symbols[1..]))
  joined_is_derived(grammar, tokens, by_symbol, symbols[1..])
  nesting.yields_both(
    grammar,
    [symbols[0]],
    symbols[1..],
    spelled(tokens, front),
    spelled(tokens, back),
  )
  prove [symbols[0]] + symbols[1..] == symbols
  prove joined(by_symbol, symbols) == front + back
  prove spelled(tokens, front + back) == spelled(tokens, front) + spelled(tokens, back)
}

proof fn offer_is_derived(
  grammar: Grammar,
  tokens: [Text],
  by_symbol: Map<Symbol, Phrase>,
  at: Size,
) {
  require are_derived(grammar, tokens, by_symbol)
  claim if grammar.rules.get(at) is some(rule) and are_known(by_symbol, rule.symbols) {
    yields(grammar, [:name(rule.name)], spelled(tokens, joined(by_symbol, rule.symbols)))
  }

  if grammar.rules.get(at) is some(rule) and are_known(by_symbol, rule.symbols) {
    joined_is_derived(grammar, tokens, by_symbol, rule.symbols)
    nesting.yields_by_rule(grammar, at, spelled(tokens, joined(by_symbol, rule.symbols)))
  }
}

pub proof fn Phrasebook.first_is_derived(self, symbols: [Symbol]) {
  require @knows(symbols)
  claim yields(@facts.grammar, symbols, @spelled(@first(symbols)))

  joined_is_derived(@facts.grammar, @tokens, @by_symbol, symbols)
}

proof fn Phrasebook.bounds_trees(self, symbols: [Symbol], rules: [Size], from: Int, to: Int) {
  require Input.anything.covers(@facts.grammar, symbols, rules, from, to)
  require every rule in rules { usage.is_used(@facts.grammar, rule) }
  require every symbol in symbols { has_token(@by_symbol, symbol) }
  decreases (rules.size, symbols.size)
  claim @knows(symbols), @first(symbols).size <= to - from

  if symbols.size == 0 { return }
  prove [symbols[0]] + symbols[1..] == symbols
  if symbols[0] is :token(_) {
    @bounds_trees(symbols[1..], rules, from + 1, to)
  } else {
    rule = @facts.grammar.rules[rules[0]]
    @bounds_trees(rule.symbols + symbols[1..], rules[1..], from, to)
  }
}

// No tree of used rules is shorter than the first phrase, for any run of a rule's symbols.
pub proof fn Phrasebook.first_is_shortest(
  self,
  rule: Size,
  start: Int,
  end: Int,
  rules: [Size],
  from: Int,
  to: Int,
) {
  require rule < @facts.grammar.rules.size,
    0 <= start <= end <= @facts.grammar.rules[rule].symbols.size

  spec symbols = @facts.grammar.rules[rule].symbols[start..end]

  require Input.anything.covers(@facts.grammar, symbols, rules, from, to)
  require every each in rules { usage.is_used(@facts.grammar, each) }

  claim @knows(symbols), @first(symbols).size <= to - from

  @bounds_trees(symbols, rules, from, to)
}
