// What's known about a grammar. It's worked out once, when the grammar is loaded, and everything
// else asks here. What only parsing needs is in `chart.Plan`, so that lengths doesn't pay for it.
import ./grammar { Grammar, Place }
import ./matching
import ./usage

pub type Facts {
  pub readonly grammar: Grammar,
  pub readonly rules_by_name: List<List<Size>>,
  pub readonly matches: List<Bool>,  // By name, whether it matches something.
  pub readonly is_used: List<Bool>,  // By rule, whether some valid input's tree has it.
}
  claim @grammar.is_listed_in(@rules_by_name, @grammar.rules.size)
  claim matching.is_exact(@grammar, @matches), usage.is_exact(@grammar, @is_used)

pub fn Facts.new(take grammar: Grammar) -> Facts {
  claim identical(result.grammar, old grammar)

  rules_by_name = grammar.rules_by_name()
  matches = matching.by_name(grammar)
  is_used = usage.by_rule(grammar, rules_by_name, matches)
  Facts { grammar, rules_by_name, matches, is_used }
}

// Returns false if the start name matches nothing.
pub fn Facts.has_valid_input(self) -> Bool { @matches[@grammar.start] }

pub spec fn Facts.is_used_place(self, place: Place) -> Bool {
  @grammar.has_place(place) and usage.is_used(@grammar, place.rule)
}

// Returns the places in those of these rules that are used.
pub fn Facts.used_places_in(self, rules: [Size]) -> List<Place> {
  claim every place in result { @is_used_place(place) and rules.has(place.rule) }
  claim every place: Place {
    if @is_used_place(place) and rules.has(place.rule) { result.has(place) }
  }

  var places = List<Place>()
  for rule in rules {
    if @is_used[rule] { places.append(@grammar.places_in(rule)) }
  }

  places
}

// Returns the places in all the rules that are used.
pub fn Facts.used_places(self) -> List<Place> {
  claim every place: Place { result.has(place) == @is_used_place(place) }

  @rules_by_name.flat_map(rules => @used_places_in(rules))
}
