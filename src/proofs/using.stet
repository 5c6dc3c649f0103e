// Why just the rules that can be reached and finished are in valid inputs' trees.
part of usage

// Any rule that the name's trees have is in a valid input's tree too.
spec fn is_in_use(grammar: Grammar, name: Size) -> Bool {
  every rule: Size {
    if can_use(grammar, [:name(name)], rule) { can_use(grammar, [:name(grammar.start)], rule) }
  }
}

spec fn is_found(is_reached: [Bool], pending: [Size], symbol: Symbol) -> Bool {
  is_marked(is_reached, symbol) or (symbol is :name(name) and pending.has(name))
}

spec fn are_found(is_reached: [Bool], pending: [Size], symbols: [Symbol]) -> Bool {
  every symbol in symbols { is_found(is_reached, pending, symbol) }
}

spec fn are_in_use(grammar: Grammar, is_reached: [Bool], pending: [Size]) -> Bool {
  every name: Size {
    if is_found(is_reached, pending, :name(name)) { is_in_use(grammar, name) }
  }
}

// No rule that can be finished leads to another name.
spec fn is_closed(grammar: Grammar, is_reached: [Bool]) -> Bool {
  every rule in grammar.rules {
    if is_marked(is_reached, :name(rule.name)) and matches_something(grammar, rule.symbols) {
      are_found(is_reached, [], rule.symbols)
    }
  }
}

pub proof fn shows_use(grammar: Grammar, symbols: [Symbol], found: Derivation, rule: Size) {
  require Input.anything.covers(grammar, symbols, found.rules, 0, found.to), found.rules.has(rule)
  claim can_use(grammar, symbols, rule)
}

// In a tree of the place's rule, any tree of its name can stand in for the one that's there.
proof fn swaps_in(
  grammar: Grammar,
  place: Place,
  outer: Derivation,
  inner: Derivation,
  used: Size,
) {
  require grammar.has_place(place), inner.rules.has(used)

  spec rule = grammar.rules[place.rule]
  spec input = Input.anything

  require input.covers(grammar, rule.symbols, outer.rules, 0, outer.to)
  require input.covers(grammar, [:name(place.name)], inner.rules, 0, inner.to)

  claim can_use(grammar, [:name(rule.name)], used)

  (front, back) = (rule.symbols[..place.at], rule.symbols[place.at + 1..])
  middle: [Symbol] = [:name(place.name)]
  prove rule.symbols == front + (middle + back), rule.symbols == (front + middle) + back
  start = meaning.extent(grammar, front, outer.rules)
  end = meaning.extent(grammar, front + middle, outer.rules)
  input.split(grammar, front, middle + back, outer.rules, 0, outer.to)
  input.split(grammar, front + middle, back, outer.rules, 0, outer.to)

  (before, after) = (outer.rules[..start.rules], outer.rules[end.rules..])
  filled = start.tokens + inner.to
  to = filled + outer.to - end.tokens
  input.moves(input, grammar, middle, inner.rules, 0, inner.to, start.tokens)
  input.moves(input, grammar, back, after, end.tokens, outer.to, filled)
  input.join(grammar, front, middle, before, inner.rules, 0, start.tokens, filled)
  input.join(grammar, front + middle, back, before + inner.rules, after, 0, filled, to)
  rules = [place.rule] + (before + inner.rules + after)
  shows_use(grammar, [:name(rule.name)], Derivation { rules, to }, used)
}

proof fn place_is_in_use(grammar: Grammar, place: Place) {
  require grammar.has_place(place)

  spec rule = grammar.rules[place.rule]

  require is_in_use(grammar, rule.name), matches_something(grammar, rule.symbols)

  claim is_in_use(grammar, place.name)

  prove every used: Size {
    if can_use(grammar, [:name(place.name)], used) { can_use(grammar, [:name(rule.name)], used) }
  } by {
    prove every outer: Derivation {
      every inner: Derivation {
        if Input.anything.covers(grammar, rule.symbols, outer.rules, 0, outer.to)
            and Input.anything.covers(grammar, [:name(place.name)], inner.rules, 0, inner.to)
            and inner.rules.has(used) {
          can_use(grammar, [:name(rule.name)], used)
        }
      }
    } by {
      swaps_in(grammar, place, outer, inner, used)
    }
  }
}

spec fn is_usable(grammar: Grammar, is_reached: [Bool], at: Size) -> Bool {
  at < grammar.rules.size
    and is_marked(is_reached, :name(grammar.rules[at].name))
    and matches_something(grammar, grammar.rules[at].symbols)
}

proof fn stays_inside(
  grammar: Grammar,
  is_reached: [Bool],
  symbols: [Symbol],
  rules: [Size],
  from: Int,
  to: Int,
) {
  require is_closed(grammar, is_reached), are_found(is_reached, [], symbols)
  require Input.anything.covers(grammar, symbols, rules, from, to)
  decreases (rules.size, symbols.size)
  claim every rule in rules { is_usable(grammar, is_reached, rule) }

  if symbols.size == 0 { return }
  if symbols[0] is :token(_) {
    stays_inside(grammar, is_reached, symbols[1..], rules, from + 1, to)
  } else {
    body = grammar.rules[rules[0]].symbols
    cut = meaning.extent(grammar, body, rules[1..])
    Input.anything.split(grammar, body, symbols[1..], rules[1..], from, to)
    Input.anything.shows_match(grammar, body, rules[1..][..cut.rules], from, from + cut.tokens)
    stays_inside(grammar, is_reached, body + symbols[1..], rules[1..], from, to)
  }
}

proof fn closed_names_are_exact(grammar: Grammar, is_reached: [Bool]) {
  require is_closed(grammar, is_reached), are_in_use(grammar, is_reached, [])
  require is_marked(is_reached, :name(grammar.start))
  claim every at: Size {
    is_usable(grammar, is_reached, at) == can_use(grammar, [:name(grammar.start)], at)
  }

  start: [Symbol] = [:name(grammar.start)]
  prove every found: Derivation {
    if Input.anything.covers(grammar, start, found.rules, 0, found.to) {
      every rule in found.rules { is_usable(grammar, is_reached, rule) }
    }
  } by {
    stays_inside(grammar, is_reached, start, found.rules, 0, found.to)
  }

  prove every at: Size {
    if is_usable(grammar, is_reached, at) { can_use(grammar, [:name(grammar.rules[at].name)], at) }
  } by {
    rule = grammar.rules[at]
    prove every found: Derivation {
      if Input.anything.covers(grammar, rule.symbols, found.rules, 0, found.to) {
        can_use(grammar, [:name(rule.name)], at)
      }
    } by {
      shows_use(grammar, [:name(rule.name)], Derivation { ..found, rules: [at] + found.rules }, at)
    }
  }
}

proof fn has_only_rules(grammar: Grammar, symbols: [Symbol], rules: [Size], from: Int, to: Int) {
  require Input.anything.covers(grammar, symbols, rules, from, to)
  decreases (rules.size, symbols.size)
  claim every rule in rules { is_finishable(grammar, rule) }

  if symbols.size == 0 { return }
  if symbols[0] is :token(_) {
    has_only_rules(grammar, symbols[1..], rules, from + 1, to)
  } else {
    body = grammar.rules[rules[0]].symbols
    cut = meaning.extent(grammar, body, rules[1..])
    Input.anything.split(grammar, body, symbols[1..], rules[1..], from, to)
    Input.anything.shows_match(grammar, body, rules[1..][..cut.rules], from, from + cut.tokens)
    has_only_rules(grammar, body + symbols[1..], rules[1..], from, to)
  }
}

pub spec fn is_finishable(grammar: Grammar, rule: Size) -> Bool {
  rule < grammar.rules.size and matches_something(grammar, grammar.rules[rule].symbols)
}

pub proof fn used_rule_is_finishable(grammar: Grammar, rule: Size) {
  require is_used(grammar, rule)
  claim is_finishable(grammar, rule)

  start: [Symbol] = [:name(grammar.start)]
  prove every found: Derivation {
    if found.rules.has(rule) and Input.anything.covers(grammar, start, found.rules, 0, found.to) {
      is_finishable(grammar, rule)
    }
  } by {
    has_only_rules(grammar, start, found.rules, 0, found.to)
  }
}

// A tree of the start name, for any input, only has rules that are used.
pub proof fn uses_every_rule(grammar: Grammar, input: Input, rules: [Size], to: Int) {
  require input.covers(grammar, [:name(grammar.start)], rules, 0, to)
  claim are_used(grammar, rules)

  input.moves(:anything, grammar, [:name(grammar.start)], rules, 0, to, 0)
}
