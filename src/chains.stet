// A chain is a rule, then a rule for one of the names in it, and so on. It's usable exactly when
// each of its rules is used, since any tree of a name can stand in for another.
import big { Nat }
import ./grammar { Grammar }

// Returns the number of usable chains of depth 1 to `depth`, without listing them.
pub fn count(grammar: Grammar, is_used: [Bool], depth: Size) -> Nat {
  // For each name, the chains of the current depth that start with one of its rules.
  var by_name = List.filled(grammar.names.size, Nat.zero()), total = Nat.zero()
  for done in 0..depth {
    var deeper = List.filled(grammar.names.size, Nat.zero())
    for at, rule in grammar.rules {
      if not is_used[at] { continue }
      var chains = Nat.from_u64(if done == 0 { 1 } else { 0 })
      for place in grammar.places_in(at) { chains = chains.add(by_name[place.name]) }
      deeper[rule.name] = deeper[rule.name].add(chains)
      total = total.add(chains)
    }

    if deeper.all(chains => chains.is_zero()) { break }
    by_name = deeper
  }

  total
}
