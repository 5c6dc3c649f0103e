// Why just the names that match something get marked.
part of matching

spec fn are_marked(matches: [Bool], symbols: [Symbol]) -> Bool {
  every symbol in symbols { is_marked(matches, symbol) }
}

spec fn has_no_false_marks(grammar: Grammar, matches: [Bool]) -> Bool {
  every name: Size {
    if is_marked(matches, :name(name)) { matches_something(grammar, [:name(name)]) }
  }
}

spec fn Item.has_passed(self, grammar: Grammar, matches: [Bool]) -> Bool {
  @rule < grammar.rules.size and every at, symbol in grammar.rules[@rule].symbols {
    at >= @passed or is_marked(matches, symbol)
  }
}

spec fn are_waiting(grammar: Grammar, matches: [Bool], waiting: [List<Item>]) -> Bool {
  every name, items in waiting {
    every item in items {
      item.has_passed(grammar, matches)
        and grammar.rules[item.rule].symbols.get(item.passed) == :name(name)
        and not is_marked(matches, :name(name))
    }
  }
}

// Each rule has marked its name, or still has an item.
spec fn loses_no_rule(
  grammar: Grammar,
  matches: [Bool],
  pending: [Item],
  waiting: [List<Item>],
) -> Bool {
  every at, rule in grammar.rules {
    is_marked(matches, :name(rule.name))
      or (any item in pending { item.rule == at })
      or any items in waiting {
        any item in items { item.rule == at }
      }
  }
}

// No rule could mark another name.
pub spec fn is_settled(grammar: Grammar, matches: [Bool]) -> Bool {
  every rule in grammar.rules {
    is_marked(matches, :name(rule.name)) or not are_marked(matches, rule.symbols)
  }
}

proof fn marks_what_derives(
  grammar: Grammar,
  matches: [Bool],
  symbols: [Symbol],
  rules: [Size],
  from: Int,
  to: Int,
) {
  require is_settled(grammar, matches), Input.anything.covers(grammar, symbols, rules, from, to)
  decreases (rules.size, symbols.size)
  claim are_marked(matches, symbols)

  if symbols.size == 0 { return }
  if symbols[0] is :token(_) {
    marks_what_derives(grammar, matches, symbols[1..], rules, from + 1, to)
  } else {
    body = grammar.rules[rules[0]].symbols
    marks_what_derives(grammar, matches, body + symbols[1..], rules[1..], from, to)
  }
}

proof fn marks_what_matches(grammar: Grammar, matches: [Bool], symbols: [Symbol]) {
  require is_settled(grammar, matches), matches_something(grammar, symbols)
  claim are_marked(matches, symbols)

  prove every found: Derivation {
    if Input.anything.covers(grammar, symbols, found.rules, 0, found.to) {
      are_marked(matches, symbols)
    }
  } by {
    marks_what_derives(grammar, matches, symbols, found.rules, 0, found.to)
  }
}

proof fn marked_symbols_match(grammar: Grammar, matches: [Bool], symbols: [Symbol]) {
  require has_no_false_marks(grammar, matches), are_marked(matches, symbols)
  claim matches_something(grammar, symbols)

  prove every symbol in symbols { matches_something(grammar, [symbol]) } by {
    if symbol is :token(_) {
      Input.anything.reaches_by(grammar, [symbol], 0, 0, Derivation { rules: [], to: 1 })
    }
  }

  meaning.parts_match(grammar, symbols)
}
