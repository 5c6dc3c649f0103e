// A chain is a rule, then a rule for one of the names in it, and so on. It's usable exactly when
// each of its rules is used, since any tree of a name can stand in for another.
import big { Nat }
import ./contexts { Contexts }
import ./grammar { Grammar }
import ./phrases { Firsts, Phrase, comes_before }

// Returns the number of usable chains of depth 1 to `depth`, without listing them.
pub fn count(grammar: Grammar, is_used: [Bool], depth: Size) -> Nat {
  // For each name, the chains of the current depth that start with one of its rules.
  var by_name = List.filled(grammar.names.size, Nat.zero()), total = Nat.zero()
  for done in 0..depth {
    var deeper = List.filled(grammar.names.size, Nat.zero())
    for at, rule in grammar.rules {
      if not is_used[at] { continue }
      var chains = Nat.from_u64(if done == 0 { 1 } else { 0 })
      for place in grammar.places_in(at) { chains = chains.add(by_name[place.name]) }
      deeper[rule.name] = deeper[rule.name].add(chains)
      total = total.add(chains)
    }

    if deeper.all(chains => chains.is_zero()) { break }
    by_name = deeper
  }

  total
}

// Returns the first valid input that has each usable chain of depth 1 to `depth`, in order and with
// no repeats.
pub fn first_inputs(firsts: Firsts, depth: Size) -> List<List<Str>> {
  around = Contexts(firsts)
  var inputs = Set<Phrase>(), level = Level()
  for done in 0..depth {
    level = if done == 0 { single_rules(firsts) } else { one_deeper(firsts, level) }
    if level.all(found => found.is_empty()) { break }
    for name, found in level {
      for phrase in found { inputs.put(around.first_input(name, phrase)) }
    }
  }

  var ordered = inputs.into_list()
  ordered.sort_with((a, b) => comes_before(a, b))
  ordered.map(input => firsts.spell(input))
}

// For each name, the first phrases of the chains of one depth that start with one of its rules.
// Chains that share a phrase have the same input, and so do all that are built on them.
type Level = List<Set<Phrase>>

fn single_rules(firsts: Firsts) -> Level {
  var level = List.filled(firsts.grammar.names.size, Set<Phrase>())
  for at, rule in firsts.grammar.rules {
    if firsts.is_used[at] { level[rule.name].put(firsts.of(rule.symbols)) }
  }

  level
}

// Puts each of the level's chains in each place that it fits.
fn one_deeper(firsts: Firsts, level: Level) -> Level {
  var deeper = List.filled(firsts.grammar.names.size, Set<Phrase>())
  for at, rule in firsts.grammar.rules {
    if not firsts.is_used[at] { continue }
    for place in firsts.grammar.places_in(at) {
      context = contexts.within_rule(firsts, place)
      for phrase in level[place.name] { deeper[rule.name].put(context.fill(phrase)) }
    }
  }

  deeper
}
