// Finds the tokens to put around a name's phrase, to make the first valid input that has it.
import ./grammar { Place }
import ./phrases { Firsts, Phrase, comes_before }

// The tokens on each side of a name.
pub data Context { left: Phrase, right: Phrase }

fn Context.size(self) -> Int { @left.size + @right.size }

pub fn Context.fill(self, phrase: Phrase) -> Phrase { @left + phrase + @right }

// Returns the first tokens that a used rule can have on each side of one of its names.
pub fn within_rule(firsts: Firsts, place: Place) -> Context {
  symbols = firsts.grammar.rules[place.rule].symbols
  Context { left: firsts.of(symbols[..place.at]), right: firsts.of(symbols[place.at + 1..]) }
}

// A name's shortest contexts in valid inputs: the first for each number of tokens on the left. One
// isn't enough, since whether `x "m"` or `"m" x` comes first depends on the phrase for x.
pub type Contexts { by_name: List<List<Context>> }

pub fn Contexts.new(firsts: Firsts) -> Contexts {
  grammar = firsts.grammar
  rules_by_name = grammar.rules_by_name()
  var by_name = List.filled(grammar.names.size, List<Context>()), offers = Heap<Offer>()
  make_offer(grammar.start, Context { left: [], right: [] }, edit offers)
  while offers.pop((a, b) => a.is_before(b)) is some(offer) {
    outer = offer.context
    if by_name[offer.name].any(known => known.rules_out(outer)) { continue }
    by_name[offer.name].push(outer)
    for rule in rules_by_name[offer.name] {
      if not firsts.is_used[rule] { continue }
      for place in grammar.places_in(rule) {
        inner = within_rule(firsts, place)
        both = Context { left: outer.left + inner.left, right: inner.right + outer.right }
        make_offer(place.name, both, edit offers)
      }
    }
  }

  Contexts { by_name }
}

// Offers leave the heap in order, so a known context of the same shape is at least as good.
fn Context.rules_out(self, later: Context) -> Bool {
  @size() < later.size() or (@size() == later.size() and @left.size == later.left.size)
}

// A context that a name has in some valid input.
type Offer { name: Size, context: Context }

fn Offer.is_before(self, other: Offer) -> Bool {
  (@context.size(), @context.left[..], @context.right[..])
    < (other.context.size(), other.context.left[..], other.context.right[..])
}

fn make_offer(name: Size, take context: Context, edit offers: Heap<Offer>) {
  offers.push(Offer { name, context }, (a, b) => a.is_before(b))
}

// Returns the first valid input in which a used rule's name stands for this phrase.
pub fn Contexts.first_input(self, name: Size, phrase: Phrase) -> Phrase {
  var first = @by_name[name][0].fill(phrase)
  for context in @by_name[name][1..] {
    input = context.fill(phrase)
    if comes_before(input, first) { first = input }
  }

  first
}
