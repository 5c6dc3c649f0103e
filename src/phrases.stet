// Finds the first tokens that each symbol derives, where shorter ones come first, and then those
// whose first different token is earlier in the grammar.
//
// Making a part of a phrase earlier makes the whole earlier, so the first phrase of some symbols is
// made of each symbol's first.
part proofs/offering

import ./facts { Facts }
import ./grammar { Grammar, Rule, Symbol }
import ./meaning { Input }
import ./nesting { Witness, yields }
import ./usage

// Some tokens, by their ranks.
pub type Phrase = List<u32>

pub fn comes_before(a: Phrase, b: Phrase) -> Bool {
  a.size < b.size or (a.size == b.size and a < b)
}

// The first phrase of each token, and of each name that a valid input uses.
pub type Phrasebook {
  pub readonly facts: read Facts,
  tokens: List<Text>,  // By rank.
  by_symbol: Map<Symbol, Phrase>,
}
  claim are_derived(@facts.grammar, @tokens, @by_symbol)
  claim is_settled(@facts.grammar, @facts.is_used, @by_symbol)

// Only follows the rules that are used, since another's first phrase might not even fit in memory.
pub fn Phrasebook.new(facts: Facts) -> Phrasebook {
  claim identical(result.facts, facts)

  grammar = facts.grammar
  is_used = facts.is_used
  tokens = grammar.tokens().into_list()
  var by_symbol = Map<Symbol, Phrase>(), offers = Heap<Offer>()
  for rank, token in tokens {
    invariant are_derived(grammar, tokens, by_symbol)
    invariant every done in tokens[..rank] { has_token(by_symbol, :token(done)) }

    proof rank_spells_token(grammar, tokens, u32(rank))
    by_symbol[:token(token)] = [u32(rank)]
  }

  prove has_tokens(grammar, by_symbol)
  for at in 0..grammar.rules.size {
    invariant are_offered(grammar, tokens, offers.items())
    invariant every done in 0..at {
      not is_used[done] or is_met(grammar.rules[done], by_symbol, offers.items())
    }

    proof offer_is_derived(grammar, tokens, by_symbol, at)
    if is_used[at] { make_offer(grammar, at, by_symbol, edit offers) }
  }

  // No phrase comes before a part of it, so a name's first offer to leave the heap is its best.
  users = grammar.rules_using()
  while offers.pop((a, b) => comes_before(a.phrase, b.phrase)) is some(Offer { name, phrase }) {
    invariant has_tokens(grammar, by_symbol)
    invariant are_derived(grammar, tokens, by_symbol), are_offered(grammar, tokens, offers.items())
    invariant are_met(grammar, is_used, by_symbol, offers.items(), [])

    if by_symbol.get(:name(name)) is some(known) and known.size <= phrase.size { continue }

    spec before = by_symbol
    by_symbol[:name(name)] = phrase
    prove every rule in grammar.rules {
      if not rule.symbols.has(:name(name)) {
        joined(by_symbol, rule.symbols) == joined(before, rule.symbols)
      }
    } by {
      joins_alike(by_symbol, before, rule.symbols)
    }

    for done, at in users[name] {
      invariant are_offered(grammar, tokens, offers.items())
      invariant are_met(grammar, is_used, by_symbol, offers.items(), users[name][done..])

      proof offer_is_derived(grammar, tokens, by_symbol, at)
      if is_used[at] { make_offer(grammar, at, by_symbol, edit offers) }
    }
  }

  Phrasebook { facts, tokens, by_symbol }
}

// A phrase that one of a name's rules derives.
type Offer { name: Size, phrase: Phrase }

// Offers the rule's phrase for its name, if all of its symbols have one yet.
fn make_offer(
  grammar: Grammar,
  at: Size,
  by_symbol: Map<Symbol, Phrase>,
  edit offers: Heap<Offer>,
) {
  claim at < grammar.rules.size and is_met(grammar.rules[at], by_symbol, offers.items())
  claim every offer in (old offers).items() { offers.items().has(offer) }
  claim every offer in offers.items() {
    (old offers).items().has(offer) or offer.is_from(grammar.rules[at], by_symbol)
  }

  rule = grammar.rules[at]
  if rule.symbols.all(symbol => by_symbol.has(symbol)) {
    offer = Offer { name: rule.name, phrase: join(by_symbol, rule.symbols) }
    offers.push(offer, (a, b) => comes_before(a.phrase, b.phrase))
  }
}

fn join(by_symbol: Map<Symbol, Phrase>, symbols: [Symbol]) -> Phrase {
  claim are_known(by_symbol, symbols), result == joined(by_symbol, symbols)

  var phrase = Phrase()
  for symbol in symbols { phrase.extend(by_symbol[symbol]) }
  phrase
}

// Returns the first phrase of some symbols from a rule that's used.
pub fn Phrasebook.of(self, symbols: [Symbol]) -> Phrase {
  claim @knows(symbols), result == @first(symbols)

  join(@by_symbol, symbols)
}

pub fn Phrasebook.spell(self, phrase: Phrase) -> List<Str> {
  from self
  claim result == @spelled(phrase)

  phrase.map(rank => @tokens[rank][..])
}
