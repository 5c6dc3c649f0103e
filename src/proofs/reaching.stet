// Derivations can be finished by symbols that match something.
part of meaning

// From this position on, the input takes any tokens at all.
pub spec fn Input.is_open_at(self, _at: Int) -> Bool { self is :anything }

pub proof fn Input.reaches_by(
  self,
  grammar: Grammar,
  symbols: [Symbol],
  from: Int,
  end: Int,
  found: Derivation,
) {
  require @covers(grammar, symbols, found.rules, from, found.to), found.to >= end
  claim @reaches(grammar, symbols, from, end)
}

// What's derived anywhere can be derived where an input is open.
pub proof fn Input.moves(
  self,
  other: Input,
  grammar: Grammar,
  symbols: [Symbol],
  rules: [Size],
  from: Int,
  to: Int,
  at: Int,
) {
  require @covers(grammar, symbols, rules, from, to), other.is_open_at(at)
  decreases (rules.size, symbols.size)
  claim other.covers(grammar, symbols, rules, at, at + to - from)

  if symbols.size == 0 { return }
  if symbols[0] is :token(_) {
    @moves(other, grammar, symbols[1..], rules, from + 1, to, at + 1)
  } else {
    @moves(other, grammar, grammar.rules[rules[0]].symbols + symbols[1..], rules[1..], from, to, at)
  }
}

pub proof fn Input.goes_on(
  self,
  grammar: Grammar,
  front: [Symbol],
  back: [Symbol],
  from: Int,
  end: Int,
) {
  require @reaches(grammar, front, from, end), @is_open_at(end), matches_something(grammar, back)
  claim @reaches(grammar, front + back, from, end)

  prove every first: Derivation {
    every rest: Derivation {
      if first.to >= end
          and @covers(grammar, front, first.rules, from, first.to)
          and Input.anything.covers(grammar, back, rest.rules, 0, rest.to) {
        @reaches(grammar, front + back, from, end)
      }
    }
  } by {
    both = Derivation { rules: first.rules + rest.rules, to: first.to + rest.to }
    Input.anything.moves(self, grammar, back, rest.rules, 0, rest.to, first.to)
    @join(grammar, front, back, first.rules, rest.rules, from, first.to, both.to)
    @reaches_by(grammar, front + back, from, end, both)
  }
}

pub proof fn Input.reaches_by_rule(self, grammar: Grammar, at: Size, from: Int, end: Int) {
  require at < grammar.rules.size, @reaches(grammar, grammar.rules[at].symbols, from, end)

  spec rule = grammar.rules[at]
  claim @reaches(grammar, [:name(rule.name)], from, end)

  prove every found: Derivation {
    if found.to >= end and @covers(grammar, rule.symbols, found.rules, from, found.to) {
      @reaches(grammar, [:name(rule.name)], from, end)
    }
  } by {
    @reaches_by(grammar, [:name(rule.name)], from, end, Derivation {
      ..found,
      rules: [at] + found.rules,
    })
  }
}

pub proof fn parts_match(grammar: Grammar, symbols: [Symbol]) {
  require every symbol in symbols { matches_something(grammar, [symbol]) }
  decreases symbols.size
  claim matches_something(grammar, symbols)

  if symbols.size == 0 {
    Input.anything.reaches_by(grammar, symbols, 0, 0, Derivation { rules: [], to: 0 })
  } else {
    parts_match(grammar, symbols[1..])
    Input.anything.goes_on(grammar, [symbols[0]], symbols[1..], 0, 0)
    prove [symbols[0]] + symbols[1..] == symbols
  }
}
