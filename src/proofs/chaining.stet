// Why the levels miss no chain, and why a chain's input is as short as any that has it.
part of chains

spec fn lists(level: [Set<Phrase>], name: Size, phrase: [u32]) -> Bool {
  name < level.size and any listed in level[name].keys() { listed == phrase }
}

spec fn is_level(book: Phrasebook, level: [Set<Phrase>], depth: Int) -> Bool {
  every name: Size {
    every chain: Chain {
      if chain.depth() == depth and is_usable(book, name, chain) {
        lists(level, name, phrase_of(book, chain))
      }
    }
  }
}

spec fn has_filled(
  book: Phrasebook,
  level: [Set<Phrase>],
  deeper: [Set<Phrase>],
  place: Place,
) -> Bool {
  left = book.first(routes.front(book, place))
  right = book.first(routes.back(book, place))
  place.name < level.size and every phrase in level[place.name].keys() {
    lists(deeper, name_of(book, place.rule), left + phrase + right)
  }
}

spec fn serves(book: Phrasebook, inputs: [Phrase], name: Size, phrase: [u32]) -> Bool {
  any input in inputs { is_input_for(book, name, phrase, input) }
}

spec fn serves_chains(book: Phrasebook, inputs: [Phrase], depth: Int) -> Bool {
  every name: Size {
    every chain: Chain {
      if chain.depth() <= depth and is_usable(book, name, chain) {
        serves(book, inputs, name, phrase_of(book, chain))
      }
    }
  }
}

proof fn filled_places_make_level(
  book: Phrasebook,
  level: [Set<Phrase>],
  deeper: [Set<Phrase>],
  depth: Int,
) {
  require depth > 0, is_level(book, level, depth)
  require every place: Place {
    if routes.is_open(book, place) { has_filled(book, level, deeper, place) }
  }

  claim is_level(book, deeper, depth + 1)

  prove every name: Size {
    every chain: Chain {
      if chain.depth() == depth + 1 and is_usable(book, name, chain) {
        lists(deeper, name, phrase_of(book, chain))
      }
    }
  } by {
    prove lists(level, chain.places[0].name, phrase_of(book, routes.tail(chain)))
    prove has_filled(book, level, deeper, chain.places[0])
  }
}

proof fn is_too_deep(book: Phrasebook, level: [Set<Phrase>], depth: Int, name: Size, chain: Chain) {
  require depth > 0, is_level(book, level, depth), every found in level { found.size == 0 }
  require chain.depth() >= depth
  decreases chain.places.size
  claim not is_usable(book, name, chain)

  if chain.depth() > depth {
    is_too_deep(book, level, depth, chain.places[0].name, routes.tail(chain))
  }
}

proof fn none_go_deeper(book: Phrasebook, level: [Set<Phrase>], depth: Int) {
  require depth > 0, is_level(book, level, depth), every found in level { found.size == 0 }
  claim every name: Size {
    every chain: Chain {
      if chain.depth() >= depth { not is_usable(book, name, chain) }
    }
  } by {
    is_too_deep(book, level, depth, name, chain)
  }
}

spec fn top_name(book: Phrasebook, chain: Chain) -> Size {
  name_of(book, if chain.places.size == 0 { chain.last } else { chain.places[0].rule })
}

spec fn below(route: Route, chain: Chain) -> Chain {
  Chain { ..chain, places: route.places + chain.places }
}

// A chain below a route is a longer chain from the start name.
proof fn route_joins_chain(book: Phrasebook, route: Route, chain: Chain) {
  spec start = book.facts.grammar.start
  spec name = top_name(book, chain)
  claim is_usable(book, start, below(route, chain))
    == (leads(book, start, route.places, name) and is_usable(book, name, chain))
  claim phrase_of(book, below(route, chain))
    == routes.wrapped(book, route.places, phrase_of(book, chain))

  routes.sides_join(book, route.places, chain.places)
  routes.leads_through(book, start, route.places, chain.places, name_of(book, chain.last))
}

proof fn input_has_chain(book: Phrasebook, chain: Chain, input: [u32]) {
  spec name = top_name(book, chain)

  require is_usable(book, name, chain), is_input_for(book, name, phrase_of(book, chain), input)

  claim chain.is_tried_by(book.facts.grammar, book.spelled(input))

  prove every route: Route {
    if leads(book, book.facts.grammar.start, route.places, name)
        and input == routes.wrapped(book, route.places, phrase_of(book, chain)) {
      chain.is_tried_by(book.facts.grammar, book.spelled(input))
    }
  } by {
    route_joins_chain(book, route, chain)
    routes.phrase_is_derived(book, book.facts.grammar.start, below(route, chain))
  }
}

proof fn tree_is_matched(
  book: Phrasebook,
  inputs: [Phrase],
  depth: Size,
  route: Route,
  chain: Chain,
  found: Derivation,
) {
  spec grammar = book.facts.grammar

  require serves_chains(book, inputs, depth), chain.depth() <= depth
  require meaning.Input.anything.covers(grammar, [:name(grammar.start)], found.rules, 0, found.to)
  require nesting.is_on_top(grammar, route.places + chain.places, chain.last, found.rules)

  claim any input in inputs {
    input.size <= found.to and chain.is_tried_by(grammar, book.spelled(input))
  }

  // The tree has only used rules, so the chain's phrase is no longer than its input.
  usage.uses_every_rule(grammar, :anything, found.rules, found.to)
  routes.phrase_is_shortest(book, grammar.start, below(route, chain), found.rules, 0, found.to)
  route_joins_chain(book, route, chain)
  (name, phrase) = (top_name(book, chain), phrase_of(book, chain))
  prove every input in inputs {
    if is_input_for(book, name, phrase, input) {
      input.size <= found.to and chain.is_tried_by(grammar, book.spelled(input))
    }
  } by {
    input_has_chain(book, chain, input)
  }
}

proof fn served_chains_are_covered(
  book: Phrasebook,
  inputs: [Phrase],
  depth: Size,
  spelled: [List<Str>],
) {
  spec grammar = book.facts.grammar

  require serves_chains(book, inputs, depth), spelled.size == inputs.size
  require every at, input in inputs { spelled[at] == book.spelled(input) }

  claim nesting.are_covering(grammar, depth, spelled)

  prove every chain: Chain {
    every found: Derivation {
      every route: Route {
        if chain.depth() <= depth
            and meaning.Input.anything.covers(
              grammar,
              [:name(grammar.start)],
              found.rules,
              0,
              found.to,
            )
            and nesting.is_on_top(grammar, route.places + chain.places, chain.last, found.rules) {
          any tokens in spelled {
            tokens.size <= found.to and chain.is_tried_by(grammar, tokens)
          }
        }
      }
    }
  } by {
    tree_is_matched(book, inputs, depth, route, chain, found)
  }
}
