// Finds out which names match something. A name matches nothing if it has no tree for any input,
// not even the empty one, as when its base case is missing.
part proofs/marking

import ./grammar { Grammar, Symbol }
import ./meaning { Derivation, Input, matches_something }

pub spec fn is_marked(matches: [Bool], symbol: Symbol) -> Bool {
  if symbol is :name(name) { name < matches.size and matches[name] } else { true }
}

// A rule whose first `passed` symbols are known to match something.
type Item { rule: Size, passed: Size }

// `matches` says which names match something.
pub spec fn is_exact(grammar: Grammar, matches: [Bool]) -> Bool {
  matches.size == grammar.names.size and every name: Size {
    is_marked(matches, :name(name)) == matches_something(grammar, [:name(name)])
  }
}

// Returns whether each name matches something. It passes each symbol of each rule at most once.
pub fn by_name(grammar: Grammar) -> List<Bool> {
  claim is_exact(grammar, result), is_settled(grammar, result)

  var matches = List.filled(grammar.names.size, false)
  var pending = List.filled_by(grammar.rules.size, rule => Item { rule, passed: 0 })

  // For each name that isn't known to match, the items that need it next.
  var waiting = List.filled(grammar.names.size, List<Item>())
  while pending.pop() is some(item) {
    invariant has_no_false_marks(grammar, matches), are_waiting(grammar, matches, waiting)
    invariant every each in pending { each.has_passed(grammar, matches) }
    invariant loses_no_rule(grammar, matches, pending, waiting)

    rule = grammar.rules[item.rule]
    match rule.symbols.get(item.passed) {
      none => {
        proof marked_symbols_match(grammar, matches, rule.symbols)
        proof Input.anything.reaches_by_rule(grammar, item.rule, 0, 0)
        matches[rule.name] = true
        pending.append(replace(edit waiting[rule.name], []))
      }
      some(:name(name)) if not matches[name] => waiting[name].push(item)
      some(_) => pending.push(Item { ..item, passed: item.passed + 1 })
    }
  }

  // Each rule that hasn't marked its name is waiting for one that was never marked.
  prove is_settled(grammar, matches)
  prove every name: Size {
    if matches_something(grammar, [:name(name)]) { is_marked(matches, :name(name)) }
  } by {
    marks_what_matches(grammar, matches, [:name(name)])
  }

  matches
}

// Returns whether each rule can be finished, because all of its names match something.
pub fn by_rule(grammar: Grammar, matches: [Bool]) -> List<Bool> {
  proved require is_exact(grammar, matches), is_settled(grammar, matches)
  claim result.size == grammar.rules.size
  claim every at, rule in grammar.rules { result[at] == matches_something(grammar, rule.symbols) }

  prove every rule in grammar.rules {
    are_marked(matches, rule.symbols) == matches_something(grammar, rule.symbols)
  } by {
    if are_marked(matches, rule.symbols) { marked_symbols_match(grammar, matches, rule.symbols) }
    if matches_something(grammar, rule.symbols) {
      marks_what_matches(grammar, matches, rule.symbols)
    }
  }

  grammar.rules.map(rule => rule.symbols.all(symbol => if symbol is :name(name) {
    matches[name]
  } else {
    true
  }))
}
