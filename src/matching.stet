// Finds out which names match something. A name matches nothing if it has no tree for any input,
// not even the empty one, as when its base case is missing.
part proofs/marking

import ./grammar { Grammar, Symbol }
import ./meaning { Derivation, Input, matches_something }

pub spec fn is_marked(matches: [Bool], symbol: Symbol) -> Bool {
  if symbol is :name(name) { name < matches.size and matches[name] } else { true }
}

// A rule whose first `passed` symbols are known to match something.
type Item { rule: Size, passed: Size }

// Returns whether each name matches something. It passes each symbol of each rule at most once.
pub fn by_name(grammar: Grammar) -> List<Bool> {
  claim result.size == grammar.names.size
  claim every name: Size {
    is_marked(result, :name(name)) == matches_something(grammar, [:name(name)])
  }

  var matches = List.filled(grammar.names.size, false)
  var pending = List.filled_by(grammar.rules.size, rule => Item { rule, passed: 0 })

  // For each name that isn't known to match, the items that need it next.
  var waiting = List.filled(grammar.names.size, List<Item>())
  while pending.pop() is some(item) {
    invariant matches.size == grammar.names.size, waiting.size == grammar.names.size
    invariant has_no_false_marks(grammar, matches), are_waiting(grammar, matches, waiting)
    invariant every each in pending { each.has_passed(grammar, matches) }
    invariant loses_no_rule(grammar, matches, pending, waiting)

    rule = grammar.rules[item.rule]
    match rule.symbols.get(item.passed) {
      none => {
        proof marked_symbols_match(grammar, matches, rule.symbols)
        proof Input.anything.reaches_by_rule(grammar, item.rule, 0, 0)
        matches[rule.name] = true
        pending.append(replace(edit waiting[rule.name], []))
      }
      some(:name(name)) if not matches[name] => waiting[name].push(item)
      some(_) => pending.push(Item { ..item, passed: item.passed + 1 })
    }
  }

  prove is_settled(grammar, matches)
  prove every name: Size {
    if matches_something(grammar, [:name(name)]) { is_marked(matches, :name(name)) }
  } by {
    marks_what_matches(grammar, matches, [:name(name)])
  }

  matches
}
