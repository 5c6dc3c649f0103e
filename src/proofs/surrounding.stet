// Why each context is one that its name has, and why no shorter one is missed.
part of contexts

// Some route from the start name to this one has just these tokens beside it.
spec fn Context.is_around(self, book: Phrasebook, name: Size) -> Bool {
  opaque

  any route: Route {
    leads(book, book.facts.grammar.start, route.places, name)
      and @left == left_of(book, route.places)
      and @right == right_of(book, route.places)
  }
}

spec fn are_around(book: Phrasebook, by_name: [List<Context>], offers: [Offer]) -> Bool {
  (every offer in offers { offer.context.is_around(book, offer.name) })
    and every name, known in by_name {
      every context in known { context.is_around(book, Size(name)) }
    }
}

// The name has a context of at most this size, known or on offer.
spec fn has_within(by_name: [List<Context>], offers: [Offer], name: Size, size: Int) -> Bool {
  (name < by_name.size
      and any known in by_name[name] { known.left.size + known.right.size <= size })
    or any offer in offers {
      offer.name == name and offer.context.left.size + offer.context.right.size <= size
    }
}

spec fn width(book: Phrasebook, place: Place) -> Int {
  book.first(routes.front(book, place)).size + book.first(routes.back(book, place)).size
}

spec fn is_passed_to(
  book: Phrasebook,
  by_name: [List<Context>],
  offers: [Offer],
  outer: Context,
  place: Place,
) -> Bool {
  has_within(by_name, offers, place.name, outer.left.size + outer.right.size + width(book, place))
}

// The context has been passed on to each place in the name's rules.
spec fn is_passed_on(
  book: Phrasebook,
  by_name: [List<Context>],
  offers: [Offer],
  name: Size,
  outer: Context,
) -> Bool {
  every place: Place {
    if is_open(book, place) and name_of(book, place.rule) == name {
      is_passed_to(book, by_name, offers, outer, place)
    }
  }
}

spec fn misses_nothing(book: Phrasebook, by_name: [List<Context>], offers: [Offer]) -> Bool {
  has_within(by_name, offers, book.facts.grammar.start, 0) and every name, known in by_name {
    every outer in known { is_passed_on(book, by_name, offers, Size(name), outer) }
  }
}

spec fn Context.is_inside(self, book: Phrasebook, outer: Context, place: Place) -> Bool {
  is_open(book, place)
    and @left == outer.left + book.first(routes.front(book, place))
    and @right == book.first(routes.back(book, place)) + outer.right
}

proof fn Context.is_around_by(self, book: Phrasebook, name: Size, route: Route) {
  require leads(book, book.facts.grammar.start, route.places, name)
  require @left == left_of(book, route.places), @right == right_of(book, route.places)
  claim @is_around(book, name)
}

proof fn Context.is_around_place(self, book: Phrasebook, outer: Context, place: Place) {
  spec name = name_of(book, place.rule)

  require @is_inside(book, outer, place), outer.is_around(book, name)

  claim @is_around(book, place.name)

  prove every route: Route {
    if leads(book, book.facts.grammar.start, route.places, name)
        and outer.left == left_of(book, route.places)
        and outer.right == right_of(book, route.places) {
      @is_around(book, place.name)
    }
  } by {
    routes.sides_join(book, route.places, [place])
    routes.leads_through(book, book.facts.grammar.start, route.places, [place], place.name)
  }
}

proof fn Contexts.bounds_routes(self, from: Size, places: [Place], to: Size, size: Int) {
  require leads(@book, from, places, to), has_within(@by_name, [], from, size)
  decreases places.size
  claim has_within(
    @by_name,
    [],
    to,
    size + left_of(@book, places).size + right_of(@book, places).size,
  )

  if places.size > 0 {
    @bounds_routes(places[0].name, places[1..], to, size + width(@book, places[0]))
  }
}

// The phrase in the context is as short as in any of the name's others.
spec fn is_best_of(known: [Context], phrase: [u32], input: [u32]) -> Bool {
  (any context in known { input == context.left + phrase + context.right })
    and every context in known {
      input.size <= context.left.size + phrase.size + context.right.size
    }
}

proof fn Contexts.best_is_input(self, name: Size, phrase: [u32], input: [u32]) {
  require name < @by_name.size, is_best_of(@by_name[name], phrase, input)
  claim is_input_for(@book, name, phrase, input)

  start = @book.facts.grammar.start
  prove every route: Route {
    if leads(@book, start, route.places, name) {
      input.size <= routes.wrapped(@book, route.places, phrase).size
    }
  } by {
    @bounds_routes(start, route.places, name, 0)
  }
}
