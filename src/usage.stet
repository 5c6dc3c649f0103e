// Finds out which rules are in a tree of some valid input. The others can't be finished, or can't
// be reached from the start name by rules that can.
part proofs/using

import ./forest { Forest }
import ./grammar { Grammar, Place, Symbol }
import ./matching { is_marked }
import ./meaning { Derivation, Input, matches_something }

// The symbols have a tree, for some input, with this rule in it.
pub spec fn can_use(grammar: Grammar, symbols: [Symbol], rule: Size) -> Bool {
  opaque

  any found: Derivation {
    found.rules.has(rule) and Input.anything.covers(grammar, symbols, found.rules, 0, found.to)
  }
}

// A rule is used if some valid input's tree has it. `Facts.is_used` holds the answer for each rule.
pub spec fn is_used(grammar: Grammar, rule: Size) -> Bool {
  can_use(grammar, [:name(grammar.start)], rule)
}

pub spec fn are_used(grammar: Grammar, rules: [Size]) -> Bool {
  every rule in rules { is_used(grammar, rule) }
}

// No part of the forest belongs to a rule that no valid input uses.
pub spec fn has_only_used_rules(grammar: Grammar, trees: Forest) -> Bool {
  every node in trees.nodes {
    if node.label is :prefix(rule, _) { is_used(grammar, rule) }
  }
}

// `answers` says of each rule whether it's used.
pub spec fn is_exact(grammar: Grammar, answers: [Bool]) -> Bool {
  answers.size == grammar.rules.size and every rule: Size {
    is_used(grammar, rule) == (rule < answers.size and answers[rule])
  }
}

// Returns whether each rule is used.
pub fn by_rule(grammar: Grammar, rules_by_name: [List<Size>], matches: [Bool]) -> List<Bool> {
  proved require grammar.is_listed_in(rules_by_name, grammar.rules.size)
  proved require matching.is_exact(grammar, matches), matching.is_settled(grammar, matches)
  claim is_exact(grammar, result)

  can_finish = matching.by_rule(grammar, matches)
  var is_reached = List.filled(grammar.names.size, false), pending: List<Size> = [grammar.start]
  while pending.pop() is some(name) {
    invariant is_reached.size == grammar.names.size, are_in_use(grammar, is_reached, pending)
    invariant is_found(is_reached, pending, :name(grammar.start))
    invariant every at, rule in grammar.rules {
      if can_finish[at] and is_reached[rule.name] { are_found(is_reached, pending, rule.symbols) }
    }

    if replace(edit is_reached[name], true) { continue }
    for done, rule in rules_by_name[name] {
      invariant every at, each in grammar.rules {
        is_due = each.name != name or rules_by_name[name][..done].has(Size(at))
        if can_finish[at] and is_reached[each.name] and is_due {
          are_found(is_reached, pending, each.symbols)
        }
      }

      if can_finish[rule] {
        places = grammar.places_in(rule)
        prove every place in places { is_in_use(grammar, place.name) } by {
          place_is_in_use(grammar, place)
        }

        pending.extend(places.map(place => place.name))
      }
    }
  }

  proof closed_names_are_exact(grammar, is_reached)
  List.filled_by(grammar.rules.size, at => can_finish[at] and is_reached[grammar.rules[at].name])
}
