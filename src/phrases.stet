// Finds the first tokens that each symbol derives, where shorter ones come first, and then those
// whose first different token is earlier in the grammar.
//
// Making a part of a phrase earlier makes the whole earlier, so the first phrase of some symbols is
// made of each symbol's first.
import ./grammar { Grammar, Rule, Symbol }
import ./usage

// Some tokens, by their ranks.
pub type Phrase = List<u32>

pub fn comes_before(a: Phrase, b: Phrase) -> Bool {
  a.size < b.size or (a.size == b.size and a < b)
}

pub type Firsts {
  pub readonly grammar: read Grammar,
  pub readonly is_used: List<Bool>,  // By rule, whether some valid input's tree has it.
  tokens: List<Text>,                // By rank.
  by_symbol: Map<Symbol, Phrase>,
}

// Only follows the rules that are used, since another's first phrase might not even fit in memory.
pub fn Firsts.new(grammar: Grammar) -> Firsts {
  is_used = usage.by_rule(grammar)
  tokens = grammar.tokens()
  var by_symbol = Map<Symbol, Phrase>(), offers = Heap<Offer>()
  for rank, token in tokens { by_symbol[:token(token)] = [u32(rank)] }
  for at, rule in grammar.rules {
    if is_used[at] { make_offer(rule, by_symbol, edit offers) }
  }

  // No phrase comes before a part of it, so a name's first offer to leave the heap is its best.
  users = grammar.rules_using()
  while offers.pop((a, b) => comes_before(a.phrase, b.phrase)) is some(offer) {
    if by_symbol.get(:name(offer.name)) is some(known) and known.size <= offer.phrase.size {
      continue
    }

    by_symbol[:name(offer.name)] = offer.phrase
    for at in users[offer.name] {
      if is_used[at] { make_offer(grammar.rules[at], by_symbol, edit offers) }
    }
  }

  Firsts { grammar, is_used, tokens, by_symbol }
}

// A phrase that one of a name's rules derives.
type Offer { name: Size, phrase: Phrase }

// Offers the rule's phrase for its name, if all of its symbols have one yet.
fn make_offer(rule: Rule, by_symbol: Map<Symbol, Phrase>, edit offers: Heap<Offer>) {
  if rule.symbols.all(symbol => by_symbol.has(symbol)) {
    offer = Offer { name: rule.name, phrase: join(by_symbol, rule.symbols) }
    offers.push(offer, (a, b) => comes_before(a.phrase, b.phrase))
  }
}

fn join(by_symbol: Map<Symbol, Phrase>, symbols: [Symbol]) -> Phrase {
  var phrase = Phrase()
  for symbol in symbols { phrase.extend(by_symbol[symbol]) }
  phrase
}

// Returns the first phrase of some symbols from a rule that's used.
pub fn Firsts.of(self, symbols: [Symbol]) -> Phrase { join(@by_symbol, symbols) }

pub fn Firsts.spell(self, phrase: Phrase) -> List<Str> {
  from self

  phrase.map(rank => @tokens[rank][..])
}
