// Finds the tokens to put around a name's phrase, to make the first valid input that has it.
part proofs/surrounding

import ./grammar { Place }
import ./nesting { Route }
import ./phrases { Phrasebook, Phrase, comes_before }
import ./routes { is_input_for, is_open, leads, left_of, name_of, right_of }
import ./usage

// The tokens on each side of a name.
pub data Context { left: Phrase, right: Phrase }

fn Context.size(self) -> Int { @left.size + @right.size }

pub fn Context.fill(self, phrase: Phrase) -> Phrase { @left + phrase + @right }

// Returns the first tokens that a used rule can have on each side of one of its names.
pub fn within_rule(book: Phrasebook, place: Place) -> Context {
  proved require book.facts.grammar.has_place(place), usage.is_used(book.facts.grammar, place.rule)
  claim is_open(book, place)
  claim result.left == book.first(routes.front(book, place))
  claim result.right == book.first(routes.back(book, place))

  symbols = book.facts.grammar.rules[place.rule].symbols
  Context { left: book.of(symbols[..place.at]), right: book.of(symbols[place.at + 1..]) }
}

// A name's shortest contexts in valid inputs: the first for each number of tokens on the left. One
// isn't enough, since whether `x "m"` or `"m" x` comes first depends on the phrase for x.
pub type Contexts { pub readonly book: read Phrasebook, by_name: List<List<Context>> }
  claim are_around(@book, @by_name, []), misses_nothing(@book, @by_name, [])

pub fn Contexts.new(book: Phrasebook) -> Contexts {
  claim identical(result.book, book)

  grammar = book.facts.grammar
  var by_name = List.filled(grammar.names.size, List<Context>()), offers = Heap<Offer>()
  nothing = Context { left: [], right: [] }
  proof nothing.is_around_by(book, grammar.start, Route { places: [] })
  make_offer(grammar.start, nothing, edit offers)
  while offers.pop((a, b) => a.is_before(b)) is some(Offer { name, context }) {
    invariant are_around(book, by_name, offers.items())
    invariant misses_nothing(book, by_name, offers.items())

    if by_name[name].any(known => known.rules_out(context)) { continue }
    pass_on(book, book.facts.rules_by_name[name], context, edit offers)
    by_name[name].push(context)
  }

  Contexts { book, by_name }
}

// Offers a context to each name in these rules, given one for their own.
fn pass_on(book: Phrasebook, rules: [Size], outer: Context, edit offers: Heap<Offer>) {
  proved require every rule in rules { outer.is_around(book, name_of(book, rule)) }
  proved require are_around(book, [], offers.items())
  claim are_around(book, [], offers.items())
  claim every offer in (old offers).items() { offers.items().has(offer) }
  claim every place: Place {
    if is_open(book, place) and rules.has(place.rule) {
      is_passed_to(book, [], offers.items(), outer, place)
    }
  }

  places = book.facts.used_places_in(rules)
  for done, place in places {
    invariant every earlier in places[..done] {
      is_passed_to(book, [], offers.items(), outer, earlier)
    }

    inner = within_rule(book, place)
    both = Context { left: outer.left + inner.left, right: inner.right + outer.right }
    proof both.is_around_place(book, outer, place)
    make_offer(place.name, both, edit offers)
  }
}

// Offers leave the heap in order, so a known context of the same shape is at least as good.
fn Context.rules_out(self, later: Context) -> Bool {
  @size() < later.size() or (@size() == later.size() and @left.size == later.left.size)
}

// A context that a name has in some valid input.
type Offer { name: Size, context: Context }

fn Offer.is_before(self, other: Offer) -> Bool {
  (@context.size(), @context.left[..], @context.right[..])
    < (other.context.size(), other.context.left[..], other.context.right[..])
}

fn make_offer(name: Size, take context: Context, edit offers: Heap<Offer>) {
  offers.push(Offer { name, context }, (a, b) => a.is_before(b))
}

// Returns the first valid input in which a used rule's name stands for this phrase.
pub fn Contexts.first_input(self, name: Size, phrase: Phrase) -> Phrase {
  claim is_input_for(@book, name, phrase, result)

  var first = @by_name[name][0].fill(phrase)
  for context in @by_name[name][1..] {
    input = context.fill(phrase)
    if comes_before(input, first) { first = input }
  }

  proof @best_is_input(name, phrase, first)
  first
}
