// What's known about a grammar. It's worked out once, when the grammar is loaded, and everything
// else asks here. What only parsing needs is in `chart.Plan`, so that lengths doesn't pay for it.
import ./grammar { Grammar }
import ./matching
import ./usage

pub type Facts {
  pub readonly grammar: Grammar,
  pub readonly rules_by_name: List<List<Size>>,
  pub readonly matches: List<Bool>,  // By name, whether it matches something.
  pub readonly is_used: List<Bool>,  // By rule, whether some valid input's tree has it.
}
  claim @grammar.is_listed_in(@rules_by_name, @grammar.rules.size)
  claim matching.is_exact(@grammar, @matches), usage.is_exact(@grammar, @is_used)

pub fn Facts.new(take grammar: Grammar) -> Facts {
  claim identical(result.grammar, old grammar)

  rules_by_name = grammar.rules_by_name()
  matches = matching.by_name(grammar)
  is_used = usage.by_rule(grammar, rules_by_name, matches)
  Facts { grammar, rules_by_name, matches, is_used }
}

// Returns false if the start name matches nothing.
pub fn Facts.has_valid_input(self) -> Bool { @matches[@grammar.start] }
