// A chain is a rule, then a rule for one of the names in it, and so on. It's usable exactly when
// each of its rules is used, since any tree of a name can stand in for another.
part proofs/chaining

import big { Nat }
import ./contexts { Contexts }
import ./facts { Facts }
import ./grammar { Place }
import ./meaning { Derivation }
import ./nesting { Chain, Route }
import ./phrases { Phrasebook, Phrase, comes_before }
import ./routes { is_input_for, is_usable, leads, name_of, phrase_of }
import ./usage

// Returns the number of usable chains of depth 1 to `depth`, without listing them.
pub fn count(facts: Facts, depth: Size) -> Nat {
  grammar = facts.grammar

  // For each name, the chains of the current depth that start with one of its rules.
  var by_name = List.filled(grammar.names.size, Nat.zero()), total = Nat.zero()
  for done in 0..depth {
    var deeper = List.filled(grammar.names.size, Nat.zero())
    for at, rule in grammar.rules {
      if not facts.is_used[at] { continue }
      var chains = Nat.from_u64(if done == 0 { 1 } else { 0 })
      for place in grammar.places_in(at) { chains = chains.add(by_name[place.name]) }
      deeper[rule.name] = deeper[rule.name].add(chains)
      total = total.add(chains)
    }

    if deeper.all(chains => chains.is_zero()) { break }
    by_name = deeper
  }

  total
}

// Returns the first valid input that has each usable chain of depth 1 to `depth`, in order and with
// no repeats.
pub fn first_inputs(book: Phrasebook, depth: Size) -> List<List<Str>> {
  claim nesting.are_covering(book.facts.grammar, depth, result)

  around = Contexts(book)
  var inputs = Set<Phrase>(), level = Level()
  for done in 0..depth {
    invariant serves_chains(book, inputs.keys(), done)

    level = if done == 0 { single_rules(book) } else { one_deeper(book, level, proof_only(done)) }

    if level.all(found => found.is_empty()) {
      proof none_go_deeper(book, level, done + 1)
      break
    }

    add_inputs(around, level, edit inputs)
  }

  prove serves_chains(book, inputs.keys(), depth)
  var ordered = inputs.keys()
  ordered.sort_with((a, b) => comes_before(a, b))
  spelled = ordered.map(input => book.spell(input))
  proof served_chains_are_covered(book, ordered, depth, spelled)
  spelled
}

// For each name, the first phrases of the chains of one depth that start with one of its rules.
// Chains that share a phrase have the same input, and so do all that are built on them.
type Level = List<Set<Phrase>>

fn single_rules(book: Phrasebook) -> Level {
  claim is_level(book, result, 1)

  var level = List.filled(book.facts.grammar.names.size, Set<Phrase>())
  for at, rule in book.facts.grammar.rules {
    invariant every done, earlier in book.facts.grammar.rules[..at] {
      not book.facts.is_used[done] or lists(level, earlier.name, book.first(earlier.symbols))
    }

    if book.facts.is_used[at] { level[rule.name].put(book.of(rule.symbols)) }
  }

  level
}

// Puts each of the level's chains in each place that it fits. Only the claims read `depth`, to say
// which chains each level has.
fn one_deeper(book: Phrasebook, level: Level, depth: ProofOnly<Size>) -> Level {
  proved require depth > 0, is_level(book, level, depth)
  claim is_level(book, result, depth + 1)

  var deeper = List.filled(book.facts.grammar.names.size, Set<Phrase>())
  places = book.facts.used_places()
  for done, place in places {
    invariant every earlier in places[..done] { has_filled(book, level, deeper, earlier) }

    context = contexts.within_rule(book, place)
    filled = level[place.name].keys().map(phrase => context.fill(phrase))
    deeper[book.facts.grammar.rules[place.rule].name].extend(filled)
  }

  proof filled_places_make_level(book, level, deeper, depth)
  deeper
}

fn add_inputs(around: Contexts, level: Level, edit inputs: Set<Phrase>) {
  claim every input in (old inputs).keys() { inputs.keys().has(input) }
  claim every name, found in level {
    every phrase in found.keys() { serves(around.book, inputs.keys(), Size(name), phrase) }
  }

  for name, found in level {
    invariant every done, earlier in level[..name] {
      every phrase in earlier.keys() { serves(around.book, inputs.keys(), Size(done), phrase) }
    }

    inputs.extend(found.keys().map(phrase => around.first_input(name, phrase)))
  }
}
