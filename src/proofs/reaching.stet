// Derivations can be finished by symbols that match something, where an input takes any tokens.
part of meaning

// From this position on, the input takes any tokens at all.
pub spec fn Input.is_open_at(self, at: Int) -> Bool {
  self is :anything or (self is :beginning(_, count) and at >= count)
}

pub proof fn Input.reaches_by(
  self,
  grammar: Grammar,
  symbols: [Symbol],
  from: Int,
  end: Int,
  found: Derivation,
) {
  require @covers(grammar, symbols, found.rules, from, found.to), found.to >= end
  claim @reaches(grammar, symbols, from, end)
}

// What's derived anywhere can be derived where an input is open.
pub proof fn Input.moves(
  self,
  other: Input,
  grammar: Grammar,
  symbols: [Symbol],
  rules: [Size],
  from: Int,
  to: Int,
  at: Int,
) {
  require @covers(grammar, symbols, rules, from, to), other.is_open_at(at)
  decreases (rules.size, symbols.size)
  claim other.covers(grammar, symbols, rules, at, at + to - from)

  if symbols.size == 0 { return }
  if symbols[0] is :token(_) {
    @moves(other, grammar, symbols[1..], rules, from + 1, to, at + 1)
  } else {
    @moves(other, grammar, grammar.rules[rules[0]].symbols + symbols[1..], rules[1..], from, to, at)
  }
}

pub proof fn Input.goes_on(
  self,
  grammar: Grammar,
  front: [Symbol],
  back: [Symbol],
  from: Int,
  end: Int,
) {
  require @reaches(grammar, front, from, end), @is_open_at(end), matches_something(grammar, back)
  claim @reaches(grammar, front + back, from, end)

  prove every first: Derivation {
    every rest: Derivation {
      if first.to >= end
          and @covers(grammar, front, first.rules, from, first.to)
          and Input.anything.covers(grammar, back, rest.rules, 0, rest.to) {
        @reaches(grammar, front + back, from, end)
      }
    }
  } by {
    both = Derivation { rules: first.rules + rest.rules, to: first.to + rest.to }
    Input.anything.moves(self, grammar, back, rest.rules, 0, rest.to, first.to)
    @join(grammar, front, back, first.rules, rest.rules, from, first.to, both.to)
  }
}

pub proof fn Input.reaches_by_rule(self, grammar: Grammar, at: Size, from: Int, end: Int) {
  require at < grammar.rules.size, @reaches(grammar, grammar.rules[at].symbols, from, end)

  spec rule = grammar.rules[at]
  claim @reaches(grammar, [:name(rule.name)], from, end)

  prove every found: Derivation {
    if found.to >= end and @covers(grammar, rule.symbols, found.rules, from, found.to) {
      @reaches(grammar, [:name(rule.name)], from, end)
    }
  } by {
    @reaches_by(grammar, [:name(rule.name)], from, end, Derivation {
      ..found,
      rules: [at] + found.rules,
    })
  }
}

pub proof fn parts_match(grammar: Grammar, symbols: [Symbol]) {
  require every symbol in symbols { matches_something(grammar, [symbol]) }
  decreases symbols.size
  claim matches_something(grammar, symbols)

  if symbols.size == 0 {
    Input.anything.reaches_by(grammar, symbols, 0, 0, Derivation { rules: [], to: 0 })
  } else {
    parts_match(grammar, symbols[1..])
    Input.anything.goes_on(grammar, [symbols[0]], symbols[1..], 0, 0)
    prove [symbols[0]] + symbols[1..] == symbols
  }
}

pub proof fn Input.shows_match(
  self,
  grammar: Grammar,
  symbols: [Symbol],
  rules: [Size],
  from: Int,
  to: Int,
) {
  require @covers(grammar, symbols, rules, from, to)
  claim matches_something(grammar, symbols)

  @moves(:anything, grammar, symbols, rules, from, to, 0)
}

pub proof fn Input.finishes(
  self,
  grammar: Grammar,
  symbols: [Symbol],
  count: Size,
  from: Int,
  end: Int,
) {
  require count <= symbols.size, @reaches(grammar, symbols[..count], from, end)
  require @is_open_at(end), matches_something(grammar, symbols)
  claim @reaches(grammar, symbols, from, end)

  (front, back) = (symbols[..count], symbols[count..])
  prove every found: Derivation {
    if Input.anything.covers(grammar, symbols, found.rules, 0, found.to) {
      matches_something(grammar, back)
    }
  } by {
    cut = extent(grammar, front, found.rules)
    Input.anything.split(grammar, front, back, found.rules, 0, found.to)
    Input.anything.shows_match(grammar, back, found.rules[cut.rules..], cut.tokens, found.to)
  }

  @goes_on(grammar, front, back, from, end)
}

pub proof fn Input.reaches_after(
  self,
  grammar: Grammar,
  front: [Symbol],
  back: [Symbol],
  rules: [Size],
  from: Int,
  middle: Int,
  end: Int,
) {
  require @covers(grammar, front, rules, from, middle), @reaches(grammar, back, middle, end)
  claim @reaches(grammar, front + back, from, end)

  prove every rest: Derivation {
    if rest.to >= end and @covers(grammar, back, rest.rules, middle, rest.to) {
      @reaches(grammar, front + back, from, end)
    }
  } by {
    @join(grammar, front, back, rules, rest.rules, from, middle, rest.to)
  }
}

// Up to its end, a sample's beginning is matched just as the sample is.
pub proof fn beginning_agrees(
  grammar: Grammar,
  tokens: [Str],
  end: Int,
  symbols: [Symbol],
  rules: [Size],
  from: Int,
  to: Int,
) {
  require to <= end
  decreases (rules.size, symbols.size)
  claim Input.beginning(tokens, end).covers(grammar, symbols, rules, from, to)
    == Input.sample(tokens).covers(grammar, symbols, rules, from, to)

  if symbols.size == 0 { return }
  if symbols[0] is :token(_) {
    beginning_agrees(grammar, tokens, end, symbols[1..], rules, from + 1, to)
  } else if rules.size > 0 and rules[0] < grammar.rules.size {
    beginning_agrees(
      grammar,
      tokens,
      end,
      grammar.rules[rules[0]].symbols + symbols[1..],
      rules[1..],
      from,
      to,
    )
  }
}

pub proof fn begins_with_no_tokens(grammar: Grammar, tokens: [Str]) {
  require matches_something(grammar, [:name(grammar.start)])
  claim can_begin(grammar, tokens, 0)

  input = Input.beginning(tokens, 0)
  input.reaches_by(grammar, [], 0, 0, Derivation { rules: [], to: 0 })
  input.goes_on(grammar, [], [:name(grammar.start)], 0, 0)
}

pub proof fn unparsed_beginning_goes_on(grammar: Grammar, tokens: [Str]) {
  require can_begin(grammar, tokens, tokens.size), parses_of(grammar, tokens).has_exactly(0)
  claim can_go_on(grammar, tokens)

  input = Input.beginning(tokens, tokens.size)
  start: [Symbol] = [:name(grammar.start)]
  prove every found: Derivation {
    if found.to >= tokens.size and input.covers(grammar, start, found.rules, 0, found.to) {
      can_go_on(grammar, tokens)
    }
  } by {
    if found.to == tokens.size {
      beginning_agrees(grammar, tokens, tokens.size, start, found.rules, 0, found.to)
      prove parses_of(grammar, tokens).has_trees(Trees { list: [found.rules] })
    }
  }
}
