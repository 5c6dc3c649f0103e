// The phrase that a chain gives when all that's beside it takes its first phrase. It has a tree
// with the chain on top, and no such tree is shorter. This is only for claims.
import ./grammar { Place, Symbol }
import ./meaning { Input, extent }
import ./nesting { Chain, Route, is_on_top, yields_under }
import ./phrases { Firsts }

spec fn symbols_of(firsts: Firsts, rule: Size) -> [Symbol] {
  if rule < firsts.facts.grammar.rules.size { firsts.facts.grammar.rules[rule].symbols } else { [] }
}

pub spec fn name_of(firsts: Firsts, rule: Size) -> Size {
  if rule < firsts.facts.grammar.rules.size { firsts.facts.grammar.rules[rule].name } else { 0 }
}

pub spec fn front(firsts: Firsts, place: Place) -> [Symbol] {
  symbols = symbols_of(firsts, place.rule)
  if place.at < symbols.size { symbols[..place.at] } else { [] }
}

pub spec fn back(firsts: Firsts, place: Place) -> [Symbol] {
  symbols = symbols_of(firsts, place.rule)
  if place.at < symbols.size { symbols[place.at + 1..] } else { [] }
}

pub spec fn is_open(firsts: Firsts, place: Place) -> Bool {
  firsts.facts.grammar.has_place(place)
    and firsts.uses(place.rule)
    and firsts.knows(front(firsts, place))
    and firsts.knows(back(firsts, place))
}

// The places lead down from one name to another, by rules that are used.
pub spec fn leads(firsts: Firsts, from: Size, places: [Place], to: Size) -> Bool {
  decreases places.size

  if places.size == 0 { return from == to }
  is_open(firsts, places[0])
    and name_of(firsts, places[0].rule) == from
    and leads(firsts, places[0].name, places[1..], to)
}

pub spec fn left_of(firsts: Firsts, places: [Place]) -> [u32] {
  if places.size == 0 { return [] }
  firsts.first(front(firsts, places[0])) + left_of(firsts, places[1..])
}

pub spec fn right_of(firsts: Firsts, places: [Place]) -> [u32] {
  if places.size == 0 { return [] }
  right_of(firsts, places[1..]) + firsts.first(back(firsts, places[0]))
}

pub spec fn wrapped(firsts: Firsts, places: [Place], phrase: [u32]) -> [u32] {
  left_of(firsts, places) + phrase + right_of(firsts, places)
}

pub spec fn phrase_of(firsts: Firsts, chain: Chain) -> [u32] {
  wrapped(firsts, chain.places, firsts.first(symbols_of(firsts, chain.last)))
}

// The chain starts with one of the name's rules, and all of its rules are used.
pub spec fn is_usable(firsts: Firsts, name: Size, chain: Chain) -> Bool {
  firsts.uses(chain.last)
    and firsts.knows(symbols_of(firsts, chain.last))
    and leads(firsts, name, chain.places, name_of(firsts, chain.last))
}

pub spec fn tail(chain: Chain) -> Chain {
  if chain.places.size == 0 { chain } else { Chain { ..chain, places: chain.places[1..] } }
}

pub proof fn sides_join(firsts: Firsts, upper: [Place], lower: [Place]) {
  decreases upper.size
  claim left_of(firsts, upper + lower) == left_of(firsts, upper) + left_of(firsts, lower)
  claim right_of(firsts, upper + lower) == right_of(firsts, lower) + right_of(firsts, upper)

  if upper.size > 0 { sides_join(firsts, upper[1..], lower) }
}

// Two runs of places meet at the name of the lower one's first rule.
pub proof fn leads_through(firsts: Firsts, from: Size, upper: [Place], lower: [Place], to: Size) {
  decreases upper.size

  spec middle = if lower.size == 0 { to } else { name_of(firsts, lower[0].rule) }
  claim leads(firsts, from, upper + lower, to)
    == (leads(firsts, from, upper, middle) and leads(firsts, middle, lower, to))

  if upper.size > 0 { leads_through(firsts, upper[0].name, upper[1..], lower, to) }
}

pub proof fn phrase_grows(firsts: Firsts, chain: Chain) {
  require chain.places.size > 0
  claim phrase_of(firsts, chain)
    == firsts.first(front(firsts, chain.places[0]))
      + phrase_of(firsts, tail(chain))
      + firsts.first(back(firsts, chain.places[0]))
}

pub proof fn phrase_is_derived(firsts: Firsts, name: Size, chain: Chain) {
  require is_usable(firsts, name, chain)
  decreases chain.places.size
  claim yields_under(firsts.facts.grammar, name, chain, firsts.spelled(phrase_of(firsts, chain)))

  if chain.places.size == 0 {
    symbols = symbols_of(firsts, chain.last)
    firsts.first_is_derived(symbols)
    nesting.yields_by_rule(firsts.facts.grammar, chain.last, firsts.spelled(firsts.first(symbols)))
    return
  }

  place = chain.places[0]
  left = firsts.spelled(firsts.first(front(firsts, place)))
  middle = firsts.spelled(phrase_of(firsts, tail(chain)))
  right = firsts.spelled(firsts.first(back(firsts, place)))

  // Each side has a tree for its first phrase, and the rest of the chain goes between them.
  firsts.first_is_derived(front(firsts, place))
  firsts.first_is_derived(back(firsts, place))
  phrase_is_derived(firsts, place.name, tail(chain))
  nesting.yields_in_place(firsts.facts.grammar, chain, left, middle, right)
  phrase_grows(firsts, chain)
}

pub proof fn phrase_is_shortest(
  firsts: Firsts,
  name: Size,
  chain: Chain,
  rules: [Size],
  from: Int,
  to: Int,
) {
  spec grammar = firsts.facts.grammar

  require Input.anything.covers(grammar, [:name(name)], rules, from, to)
  require is_on_top(grammar, chain.places, chain.last, rules),
    every rule in rules { firsts.uses(rule) }
  decreases chain.places.size

  claim is_usable(firsts, name, chain), phrase_of(firsts, chain).size <= to - from

  symbols = grammar.rules[rules[0]].symbols
  if chain.places.size == 0 {
    firsts.first_is_shortest(rules[0], 0, symbols.size, rules[1..], from, to)
    return
  }

  place = chain.places[0]
  inner: [Symbol] = [:name(place.name)]
  (left, right) = (symbols[..place.at], symbols[place.at + 1..])
  passed = extent(grammar, left, rules[1..])
  rest = rules[1..][passed.rules..]
  cut = extent(grammar, inner, rest)
  (start, end) = (from + passed.tokens, from + passed.tokens + cut.tokens)
  Input.anything.split(grammar, left, inner + right, rules[1..], from, to)
  Input.anything.split(grammar, inner, right, rest, start, to)

  // Neither side is shorter than its first phrase, and nor is the branch between them.
  firsts.first_is_shortest(rules[0], 0, place.at, rules[1..][..passed.rules], from, start)
  firsts.first_is_shortest(rules[0], place.at + 1, symbols.size, rest[cut.rules..], end, to)
  phrase_is_shortest(firsts, place.name, tail(chain), rest[..cut.rules], start, end)
  phrase_grows(firsts, chain)
}

// The input is the phrase in one of the name's shortest contexts.
pub spec fn is_input_for(firsts: Firsts, name: Size, phrase: [u32], input: [u32]) -> Bool {
  opaque

  start = firsts.facts.grammar.start
  is_valid = any route: Route {
    leads(firsts, start, route.places, name) and input == wrapped(firsts, route.places, phrase)
  }

  is_valid and every route: Route {
    if leads(firsts, start, route.places, name) {
      input.size <= wrapped(firsts, route.places, phrase).size
    }
  }
}
