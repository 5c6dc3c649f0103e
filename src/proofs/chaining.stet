// Why the levels miss no chain, and why a chain's input is as short as any that has it.
part of chains

spec fn lists(level: [Set<Phrase>], name: Size, phrase: [u32]) -> Bool {
  name < level.size and any listed in level[name].keys() { listed == phrase }
}

spec fn is_level(firsts: Firsts, level: [Set<Phrase>], depth: Int) -> Bool {
  every name: Size {
    every chain: Chain {
      if chain.depth() == depth and is_usable(firsts, name, chain) {
        lists(level, name, phrase_of(firsts, chain))
      }
    }
  }
}

spec fn has_filled(
  firsts: Firsts,
  level: [Set<Phrase>],
  deeper: [Set<Phrase>],
  place: Place,
) -> Bool {
  left = firsts.first(routes.front(firsts, place))
  right = firsts.first(routes.back(firsts, place))
  place.name < level.size and every phrase in level[place.name].keys() {
    lists(deeper, name_of(firsts, place.rule), left + phrase + right)
  }
}

spec fn serves(firsts: Firsts, inputs: [Phrase], name: Size, phrase: [u32]) -> Bool {
  any input in inputs { is_input_for(firsts, name, phrase, input) }
}

spec fn serves_chains(firsts: Firsts, inputs: [Phrase], depth: Int) -> Bool {
  every name: Size {
    every chain: Chain {
      if chain.depth() <= depth and is_usable(firsts, name, chain) {
        serves(firsts, inputs, name, phrase_of(firsts, chain))
      }
    }
  }
}

proof fn filled_places_make_level(
  firsts: Firsts,
  level: [Set<Phrase>],
  deeper: [Set<Phrase>],
  depth: Int,
) {
  require depth > 0, is_level(firsts, level, depth)
  require every place: Place {
    if routes.is_open(firsts, place) { has_filled(firsts, level, deeper, place) }
  }

  claim is_level(firsts, deeper, depth + 1)

  prove every name: Size {
    every chain: Chain {
      if chain.depth() == depth + 1 and is_usable(firsts, name, chain) {
        lists(deeper, name, phrase_of(firsts, chain))
      }
    }
  } by {
    prove lists(level, chain.places[0].name, phrase_of(firsts, routes.tail(chain)))
    prove has_filled(firsts, level, deeper, chain.places[0])
  }
}

proof fn is_too_deep(firsts: Firsts, level: [Set<Phrase>], depth: Int, name: Size, chain: Chain) {
  require depth > 0, is_level(firsts, level, depth), every found in level { found.size == 0 }
  require chain.depth() >= depth
  decreases chain.places.size
  claim not is_usable(firsts, name, chain)

  if chain.depth() > depth {
    is_too_deep(firsts, level, depth, chain.places[0].name, routes.tail(chain))
  }
}

proof fn none_go_deeper(firsts: Firsts, level: [Set<Phrase>], depth: Int) {
  require depth > 0, is_level(firsts, level, depth), every found in level { found.size == 0 }
  claim every name: Size {
    every chain: Chain {
      if chain.depth() >= depth { not is_usable(firsts, name, chain) }
    }
  } by {
    is_too_deep(firsts, level, depth, name, chain)
  }
}

spec fn top_name(firsts: Firsts, chain: Chain) -> Size {
  name_of(firsts, if chain.places.size == 0 { chain.last } else { chain.places[0].rule })
}

spec fn below(route: Route, chain: Chain) -> Chain {
  Chain { ..chain, places: route.places + chain.places }
}

// A chain below a route is a longer chain from the start name.
proof fn route_joins_chain(firsts: Firsts, route: Route, chain: Chain) {
  spec start = firsts.facts.grammar.start
  spec name = top_name(firsts, chain)
  claim is_usable(firsts, start, below(route, chain))
    == (leads(firsts, start, route.places, name) and is_usable(firsts, name, chain))
  claim phrase_of(firsts, below(route, chain))
    == routes.wrapped(firsts, route.places, phrase_of(firsts, chain))

  routes.sides_join(firsts, route.places, chain.places)
  routes.leads_through(firsts, start, route.places, chain.places, name_of(firsts, chain.last))
}

proof fn input_has_chain(firsts: Firsts, chain: Chain, input: [u32]) {
  spec name = top_name(firsts, chain)

  require is_usable(firsts, name, chain),
    is_input_for(firsts, name, phrase_of(firsts, chain), input)

  claim chain.is_tried_by(firsts.facts.grammar, firsts.spelled(input))

  prove every route: Route {
    if leads(firsts, firsts.facts.grammar.start, route.places, name)
        and input == routes.wrapped(firsts, route.places, phrase_of(firsts, chain)) {
      chain.is_tried_by(firsts.facts.grammar, firsts.spelled(input))
    }
  } by {
    route_joins_chain(firsts, route, chain)
    routes.phrase_is_derived(firsts, firsts.facts.grammar.start, below(route, chain))
  }
}

proof fn tree_is_matched(
  firsts: Firsts,
  inputs: [Phrase],
  depth: Size,
  route: Route,
  chain: Chain,
  found: Derivation,
) {
  spec grammar = firsts.facts.grammar

  require serves_chains(firsts, inputs, depth), chain.depth() <= depth
  require meaning.Input.anything.covers(grammar, [:name(grammar.start)], found.rules, 0, found.to)
  require nesting.is_on_top(grammar, route.places + chain.places, chain.last, found.rules)

  claim any input in inputs {
    input.size <= found.to and chain.is_tried_by(grammar, firsts.spelled(input))
  }

  usage.uses_whole_tree(grammar, firsts.facts.is_used, found)
  routes.phrase_is_shortest(firsts, grammar.start, below(route, chain), found.rules, 0, found.to)
  route_joins_chain(firsts, route, chain)
  (name, phrase) = (top_name(firsts, chain), phrase_of(firsts, chain))
  prove every input in inputs {
    if is_input_for(firsts, name, phrase, input) {
      input.size <= found.to and chain.is_tried_by(grammar, firsts.spelled(input))
    }
  } by {
    input_has_chain(firsts, chain, input)
  }
}

proof fn served_chains_are_covered(
  firsts: Firsts,
  inputs: [Phrase],
  depth: Size,
  spelled: [List<Str>],
) {
  spec grammar = firsts.facts.grammar

  require serves_chains(firsts, inputs, depth), spelled.size == inputs.size
  require every at, input in inputs { spelled[at] == firsts.spelled(input) }

  claim nesting.are_covering(grammar, depth, spelled)

  prove every chain: Chain {
    every found: Derivation {
      every route: Route {
        if chain.depth() <= depth
            and meaning.Input.anything.covers(
              grammar,
              [:name(grammar.start)],
              found.rules,
              0,
              found.to,
            )
            and nesting.is_on_top(grammar, route.places + chain.places, chain.last, found.rules) {
          any tokens in spelled {
            tokens.size <= found.to and chain.is_tried_by(grammar, tokens)
          }
        }
      }
    }
  } by {
    tree_is_matched(firsts, inputs, depth, route, chain, found)
  }
}
