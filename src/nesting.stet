// What it means for a tree to have a chain of rules. This is only for claims, and says nothing of
// how inputs are found.
part proofs/grafting

import ./grammar { Grammar, Place, Symbol }
import ./meaning { Derivation, Input, extent }
import ./tree { derives }

// Each place is filled by the next one's rule, and the last place by the rule `last`.
pub spec data Chain { places: [Place], last: Size }

pub spec fn Chain.depth(self) -> Int { @places.size + 1 }

// Returns the tree that's in this place of the top rule.
pub spec fn branch(grammar: Grammar, rules: [Size], place: Place) -> [Size] {
  if rules.size == 0 or not grammar.has_place(place) { return [] }
  passed = extent(grammar, grammar.rules[place.rule].symbols[..place.at], rules[1..])
  rest = rules[1..][passed.rules..]
  rest[..extent(grammar, [:name(place.name)], rest).rules]
}

// The chain starts with the tree's top rule.
pub spec fn is_on_top(grammar: Grammar, places: [Place], last: Size, rules: [Size]) -> Bool {
  decreases places.size

  if places.size == 0 { return rules.first() == last }
  rules.first() == places[0].rule
    and grammar.has_place(places[0])
    and is_on_top(grammar, places[1..], last, branch(grammar, rules, places[0]))
}

// The places that lead down from the top of a tree.
pub spec data Route { places: [Place] }

// The chain is anywhere in the tree.
pub spec fn Chain.is_in(self, grammar: Grammar, rules: [Size]) -> Bool {
  any route: Route { is_on_top(grammar, route.places + @places, @last, rules) }
}

// The chain is in this tree of a valid input, which has `found.to` tokens.
pub spec fn Chain.is_used_by(self, grammar: Grammar, found: Derivation) -> Bool {
  Input.anything.covers(grammar, [:name(grammar.start)], found.rules, 0, found.to)
    and @is_in(grammar, found.rules)
}

pub spec data Witness { rules: [Size] }

// The tokens are a valid input, and one of its trees has the chain.
pub spec fn Chain.is_tried_by(self, grammar: Grammar, tokens: [Str]) -> Bool {
  opaque

  any found: Witness {
    derives(grammar, [:name(grammar.start)], found.rules, tokens) and @is_in(grammar, found.rules)
  }
}

// Whatever valid input has a chain of up to this depth, so does one of these that's no longer.
pub spec fn are_covering(grammar: Grammar, depth: Size, inputs: [List<Str>]) -> Bool {
  every chain: Chain {
    every found: Derivation {
      if chain.depth() <= depth and chain.is_used_by(grammar, found) {
        any tokens in inputs {
          tokens.size <= found.to and chain.is_tried_by(grammar, tokens)
        }
      }
    }
  }
}
