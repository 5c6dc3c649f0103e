// Finds out which names match something. A name matches nothing if it has no tree for any input,
// not even the empty one, as when its base case is missing.
import ./grammar { Grammar }

// A rule whose first `passed` symbols are known to match something.
type Item { rule: Size, passed: Size }

// Returns whether each name matches something. It passes each symbol of each rule at most once.
pub fn by_name(grammar: Grammar) -> List<Bool> {
  var matches = List.filled(grammar.names.size, false)
  var pending = List.filled_by(grammar.rules.size, rule => Item { rule, passed: 0 })

  // For each name that isn't known to match, the items that need it next.
  var waiting = List.filled(grammar.names.size, List<Item>())
  while pending.pop() is some(item) {
    rule = grammar.rules[item.rule]
    match rule.symbols.get(item.passed) {
      none => {
        matches[rule.name] = true
        pending.append(replace(edit waiting[rule.name], []))
      }
      some(:name(name)) if not matches[name] => waiting[name].push(item)
      some(_) => pending.push(Item { ..item, passed: item.passed + 1 })
    }
  }

  matches
}
