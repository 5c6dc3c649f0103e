// Trees can be built from their branches, and taken apart into them.
part of nesting

// The symbols have a tree for these tokens.
pub spec fn yields(grammar: Grammar, symbols: [Symbol], tokens: [Str]) -> Bool {
  opaque

  any found: Witness { derives(grammar, symbols, found.rules, tokens) }
}

// The name has a tree for these tokens, with the chain on top.
pub spec fn yields_under(grammar: Grammar, name: Size, chain: Chain, tokens: [Str]) -> Bool {
  opaque

  any found: Witness {
    derives(grammar, [:name(name)], found.rules, tokens)
      and is_on_top(grammar, chain.places, chain.last, found.rules)
  }
}

pub proof fn yields_by(grammar: Grammar, symbols: [Symbol], found: Witness, tokens: [Str]) {
  require derives(grammar, symbols, found.rules, tokens)
  claim yields(grammar, symbols, tokens)
}

proof fn yields_under_by(
  grammar: Grammar,
  name: Size,
  chain: Chain,
  found: Witness,
  tokens: [Str],
) {
  require derives(grammar, [:name(name)], found.rules, tokens)
  require is_on_top(grammar, chain.places, chain.last, found.rules)
  claim yields_under(grammar, name, chain, tokens)
}

// Some symbols, with a tree and its tokens.
spec data Piece { symbols: [Symbol], rules: [Size], tokens: [Str] }

spec fn Piece.is_valid(self, grammar: Grammar) -> Bool {
  derives(grammar, @symbols, @rules, @tokens)
}

proof fn join(grammar: Grammar, front: Piece, back: Piece) {
  require front.is_valid(grammar), back.is_valid(grammar)
  decreases (front.rules.size, front.symbols.size)
  claim derives(
    grammar,
    front.symbols + back.symbols,
    front.rules + back.rules,
    front.tokens + back.tokens,
  )
  claim extent(grammar, front.symbols, front.rules + back.rules).rules == front.rules.size

  if front.symbols.size == 0 { return }
  if front.symbols[0] is :token(_) {
    join(grammar, Piece { ..front, symbols: front.symbols[1..], tokens: front.tokens[1..] }, back)
  } else {
    symbols = grammar.rules[front.rules[0]].symbols + front.symbols[1..]
    join(grammar, Piece { ..front, symbols, rules: front.rules[1..] }, back)
  }
}

pub proof fn yields_both(
  grammar: Grammar,
  front: [Symbol],
  back: [Symbol],
  left: [Str],
  right: [Str],
) {
  require yields(grammar, front, left), yields(grammar, back, right)
  claim yields(grammar, front + back, left + right)

  prove every a: Witness {
    every b: Witness {
      if derives(grammar, front, a.rules, left) and derives(grammar, back, b.rules, right) {
        yields(grammar, front + back, left + right)
      }
    }
  } by {
    join(
      grammar,
      Piece { symbols: front, rules: a.rules, tokens: left },
      Piece { symbols: back, rules: b.rules, tokens: right },
    )
  }
}

pub proof fn yields_by_rule(grammar: Grammar, at: Size, tokens: [Str]) {
  require at < grammar.rules.size, yields(grammar, grammar.rules[at].symbols, tokens)

  spec rule = grammar.rules[at]
  spec chain = Chain { places: [], last: at }
  claim yields(grammar, [:name(rule.name)], tokens), yields_under(grammar, rule.name, chain, tokens)

  prove every found: Witness {
    if derives(grammar, rule.symbols, found.rules, tokens) {
      yields(grammar, [:name(rule.name)], tokens)
        and yields_under(grammar, rule.name, chain, tokens)
    }
  } by {
    whole = Witness { rules: [at] + found.rules }
    yields_by(grammar, [:name(rule.name)], whole, tokens)
    yields_under_by(grammar, rule.name, chain, whole, tokens)
  }
}

proof fn graft(grammar: Grammar, place: Place, front: Piece, inner: Piece, back: Piece) {
  require grammar.has_place(place)

  spec rule = grammar.rules[place.rule]
  spec rules = [place.rule] + (front.rules + (inner.rules + back.rules))

  require front.symbols == rule.symbols[..place.at], back.symbols == rule.symbols[place.at + 1..]
  require inner.symbols == [:name(place.name)]
  require front.is_valid(grammar), inner.is_valid(grammar), back.is_valid(grammar)

  claim derives(grammar, [:name(rule.name)], rules, front.tokens + inner.tokens + back.tokens)
  claim branch(grammar, rules, place) == inner.rules

  rest = Piece {
    symbols: inner.symbols + back.symbols,
    rules: inner.rules + back.rules,
    tokens: inner.tokens + back.tokens,
  }

  join(grammar, inner, back)
  join(grammar, front, rest)
}

// A chain grows at its top, by the place that it's put in.
pub proof fn yields_in_place(
  grammar: Grammar,
  chain: Chain,
  left: [Str],
  middle: [Str],
  right: [Str],
) {
  require chain.places.size > 0, grammar.has_place(chain.places[0])

  spec place = chain.places[0]
  spec rule = grammar.rules[place.rule]
  spec front = rule.symbols[..place.at]
  spec back = rule.symbols[place.at + 1..]

  require yields(grammar, front, left), yields(grammar, back, right)
  require yields_under(grammar, place.name, Chain { ..chain, places: chain.places[1..] }, middle)

  claim yields_under(grammar, rule.name, chain, left + middle + right)

  prove every a: Witness {
    every b: Witness {
      every c: Witness {
        if derives(grammar, front, a.rules, left)
            and derives(grammar, [:name(place.name)], b.rules, middle)
            and is_on_top(grammar, chain.places[1..], chain.last, b.rules)
            and derives(grammar, back, c.rules, right) {
          yields_under(grammar, rule.name, chain, left + middle + right)
        }
      }
    }
  } by {
    graft(
      grammar,
      place,
      Piece { symbols: front, rules: a.rules, tokens: left },
      Piece { symbols: [:name(place.name)], rules: b.rules, tokens: middle },
      Piece { symbols: back, rules: c.rules, tokens: right },
    )
  }
}

// A valid input's top rule is a chain, so covering every chain takes at least one input.
pub proof fn covering_takes_an_input(grammar: Grammar, depth: Size, inputs: [List<Str>]) {
  require are_covering(grammar, depth, inputs), depth > 0
  require meaning.matches_something(grammar, [:name(grammar.start)])
  claim inputs.size > 0

  prove every found: Derivation {
    if Input.anything.covers(grammar, [:name(grammar.start)], found.rules, 0, found.to) {
      inputs.size > 0
    }
  } by {
    (route, chain) = (Route { places: [] }, Chain { places: [], last: found.rules[0] })
    prove is_on_top(grammar, route.places + chain.places, chain.last, found.rules)
    prove chain.is_used_by(grammar, found)
  }
}
