// Finds out which rules are in a tree of some valid input. The others can't be finished, or can't
// be reached from the start name by rules that can.
import ./grammar { Grammar }
import ./matching

// Returns whether each rule is used.
pub fn by_rule(grammar: Grammar) -> List<Bool> {
  can_finish = matching.by_rule(grammar, matching.by_name(grammar))
  rules_by_name = grammar.rules_by_name()
  var is_reached = List.filled(grammar.names.size, false), pending: List<Size> = [grammar.start]
  while pending.pop() is some(name) {
    if replace(edit is_reached[name], true) { continue }
    for rule in rules_by_name[name] {
      if can_finish[rule] {
        pending.extend(grammar.places_in(rule).map(place => place.name))
      }
    }
  }

  List.filled_by(grammar.rules.size, at => can_finish[at] and is_reached[grammar.rules[at].name])
}
