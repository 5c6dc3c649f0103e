// The phrase that a chain gives when all that's beside it takes its first phrase. It has a tree
// with the chain on top, and no such tree is shorter. This is only for claims.
import ./grammar { Place, Symbol }
import ./meaning { Input, extent }
import ./nesting { Chain, Route, is_on_top, yields_under }
import ./phrases { Phrasebook }
import ./usage

spec fn symbols_of(book: Phrasebook, rule: Size) -> [Symbol] {
  if rule < book.facts.grammar.rules.size { book.facts.grammar.rules[rule].symbols } else { [] }
}

pub spec fn name_of(book: Phrasebook, rule: Size) -> Size {
  if rule < book.facts.grammar.rules.size { book.facts.grammar.rules[rule].name } else { 0 }
}

pub spec fn front(book: Phrasebook, place: Place) -> [Symbol] {
  symbols = symbols_of(book, place.rule)
  if place.at < symbols.size { symbols[..place.at] } else { [] }
}

pub spec fn back(book: Phrasebook, place: Place) -> [Symbol] {
  symbols = symbols_of(book, place.rule)
  if place.at < symbols.size { symbols[place.at + 1..] } else { [] }
}

pub spec fn is_open(book: Phrasebook, place: Place) -> Bool {
  book.facts.grammar.has_place(place)
    and usage.is_used(book.facts.grammar, place.rule)
    and book.knows(front(book, place))
    and book.knows(back(book, place))
}

// The places lead down from one name to another, by rules that are used.
pub spec fn leads(book: Phrasebook, from: Size, places: [Place], to: Size) -> Bool {
  decreases places.size

  if places.size == 0 { return from == to }
  is_open(book, places[0])
    and name_of(book, places[0].rule) == from
    and leads(book, places[0].name, places[1..], to)
}

pub spec fn left_of(book: Phrasebook, places: [Place]) -> [u32] {
  if places.size == 0 { return [] }
  book.first(front(book, places[0])) + left_of(book, places[1..])
}

pub spec fn right_of(book: Phrasebook, places: [Place]) -> [u32] {
  if places.size == 0 { return [] }
  right_of(book, places[1..]) + book.first(back(book, places[0]))
}

pub spec fn wrapped(book: Phrasebook, places: [Place], phrase: [u32]) -> [u32] {
  left_of(book, places) + phrase + right_of(book, places)
}

pub spec fn phrase_of(book: Phrasebook, chain: Chain) -> [u32] {
  wrapped(book, chain.places, book.first(symbols_of(book, chain.last)))
}

// The chain starts with one of the name's rules, and all of its rules are used.
pub spec fn is_usable(book: Phrasebook, name: Size, chain: Chain) -> Bool {
  usage.is_used(book.facts.grammar, chain.last)
    and book.knows(symbols_of(book, chain.last))
    and leads(book, name, chain.places, name_of(book, chain.last))
}

pub spec fn tail(chain: Chain) -> Chain {
  if chain.places.size == 0 { chain } else { Chain { ..chain, places: chain.places[1..] } }
}

pub proof fn sides_join(book: Phrasebook, upper: [Place], lower: [Place]) {
  decreases upper.size
  claim left_of(book, upper + lower) == left_of(book, upper) + left_of(book, lower)
  claim right_of(book, upper + lower) == right_of(book, lower) + right_of(book, upper)

  if upper.size > 0 { sides_join(book, upper[1..], lower) }
}

// Two runs of places meet at the name of the lower one's first rule.
pub proof fn leads_through(book: Phrasebook, from: Size, upper: [Place], lower: [Place], to: Size) {
  decreases upper.size

  spec middle = if lower.size == 0 { to } else { name_of(book, lower[0].rule) }
  claim leads(book, from, upper + lower, to)
    == (leads(book, from, upper, middle) and leads(book, middle, lower, to))

  if upper.size > 0 { leads_through(book, upper[0].name, upper[1..], lower, to) }
}

pub proof fn phrase_grows(book: Phrasebook, chain: Chain) {
  require chain.places.size > 0
  claim phrase_of(book, chain)
    == book.first(front(book, chain.places[0]))
      + phrase_of(book, tail(chain))
      + book.first(back(book, chain.places[0]))
}

pub proof fn phrase_is_derived(book: Phrasebook, name: Size, chain: Chain) {
  require is_usable(book, name, chain)
  decreases chain.places.size
  claim yields_under(book.facts.grammar, name, chain, book.spelled(phrase_of(book, chain)))

  if chain.places.size == 0 {
    symbols = symbols_of(book, chain.last)
    book.first_is_derived(symbols)
    nesting.yields_by_rule(book.facts.grammar, chain.last, book.spelled(book.first(symbols)))
    return
  }

  place = chain.places[0]
  left = book.spelled(book.first(front(book, place)))
  middle = book.spelled(phrase_of(book, tail(chain)))
  right = book.spelled(book.first(back(book, place)))

  // Each side has a tree for its first phrase, and the rest of the chain goes between them.
  book.first_is_derived(front(book, place))
  book.first_is_derived(back(book, place))
  phrase_is_derived(book, place.name, tail(chain))
  nesting.yields_in_place(book.facts.grammar, chain, left, middle, right)
  phrase_grows(book, chain)
}

pub proof fn phrase_is_shortest(
  book: Phrasebook,
  name: Size,
  chain: Chain,
  rules: [Size],
  from: Int,
  to: Int,
) {
  spec grammar = book.facts.grammar

  require Input.anything.covers(grammar, [:name(name)], rules, from, to)
  require is_on_top(grammar, chain.places, chain.last, rules),
    every rule in rules { usage.is_used(book.facts.grammar, rule) }
  decreases chain.places.size

  claim is_usable(book, name, chain), phrase_of(book, chain).size <= to - from

  symbols = grammar.rules[rules[0]].symbols
  if chain.places.size == 0 {
    book.first_is_shortest(rules[0], 0, symbols.size, rules[1..], from, to)
    return
  }

  place = chain.places[0]
  inner: [Symbol] = [:name(place.name)]
  (left, right) = (symbols[..place.at], symbols[place.at + 1..])
  passed = extent(grammar, left, rules[1..])
  rest = rules[1..][passed.rules..]
  cut = extent(grammar, inner, rest)
  (start, end) = (from + passed.tokens, from + passed.tokens + cut.tokens)
  Input.anything.split(grammar, left, inner + right, rules[1..], from, to)
  Input.anything.split(grammar, inner, right, rest, start, to)

  // Neither side is shorter than its first phrase, and nor is the branch between them.
  book.first_is_shortest(rules[0], 0, place.at, rules[1..][..passed.rules], from, start)
  book.first_is_shortest(rules[0], place.at + 1, symbols.size, rest[cut.rules..], end, to)
  phrase_is_shortest(book, place.name, tail(chain), rest[..cut.rules], start, end)
  phrase_grows(book, chain)
}

// The input is the phrase in one of the name's shortest contexts.
pub spec fn is_input_for(book: Phrasebook, name: Size, phrase: [u32], input: [u32]) -> Bool {
  opaque

  start = book.facts.grammar.start
  is_valid = any route: Route {
    leads(book, start, route.places, name) and input == wrapped(book, route.places, phrase)
  }

  is_valid and every route: Route {
    if leads(book, start, route.places, name) {
      input.size <= wrapped(book, route.places, phrase).size
    }
  }
}
