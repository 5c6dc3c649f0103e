// Works out which tokens can come at each end of a rule, so that the parser can skip rules that the
// next token rules out. Without this, a right-recursive list would take quadratic time and memory,
// since every item would seem to end all the lists around it. It still does if the token that
// continues the list can also follow it, in any rule that's used.
part proofs/looking_ahead

import bitset { BitSet }
import ./facts { Facts }
import ./grammar { Grammar, Rule, Symbol }
import ./meaning { Input }
import ./usage

// The sets hold a code for each token of the grammar, and one for the end of the input.
const end_code = 0

pub type Lookahead {
  sets: Sets,
  starts: List<BitSet>,        // By rule, what can come next where it starts.
  by_name: List<List<Group>>,  // Each name's rules that are used.
}

// Some of a name's rules, and all that can come next where one of them starts. One look at that
// rules out the whole group, so a name with 50,000 words takes a few hundred looks at each token.
// A table of rules by token would take fewer, but could need an entry for every pair of them.
type Group { rules: List<Size>, starts: BitSet }

const group_size = 256

// Rules that no valid input uses are never started, and add nothing to the sets. `tokens` has
// all of the grammar's.
pub fn Lookahead.new(facts: Facts, tokens: Set<Text>) -> Lookahead {
  claim result.is_settled(facts.grammar), result.lists_rules(facts.grammar)

  grammar = facts.grammar
  is_used = facts.is_used
  var sets = Sets {
    codes: token_codes(tokens),
    firsts: List.filled(grammar.names.size, BitSet.new()),
    follows: List.filled(grammar.names.size, BitSet.new()),
    can_be_empty: List.filled(grammar.names.size, false),
  }

  sets.follows[grammar.start].add(end_code)
  while sets.grow(grammar, is_used) {}

  starts = grammar.rules.map(rule => sets.next_at(rule.symbols, sets.follows[rule.name]))
  by_name = facts.rules_by_name.map(all => grouped(all.filter(rule => is_used[rule]), starts))
  Lookahead { sets, starts, by_name }
}

fn grouped(rules: [Size], starts: [BitSet]) -> List<Group> {
  claim rules_in(result) == rules
  claim every group in result { group.has_starts(starts) }

  var groups = List<Group>(), done: Size = 0
  while done < rules.size {
    part = rules[done..].first_items(group_size)
    groups.push(Group(part, starts))
    done += part.size
  }

  groups
}

fn Group.new(rules: [Size], starts: [BitSet]) -> Group {
  claim result.rules == rules, result.has_starts(starts)

  var all = BitSet.new()
  for rule in rules { all.add_all(starts[rule]) }
  Group { rules, starts: all }
}

// Returns the code for a token, or for the end of the input. A token that's not in the grammar has
// none.
pub fn Lookahead.code(self, next: Str?) -> Size? { @sets.codes.get(next else return end_code) }

// Returns the name's rules that are used and can start here, in the grammar's order. Only the
// claims read `grammar`, to say which rules those are. `Parser.predict` needs that to show that it
// starts every rule that a parse could use, and none twice.
pub fn Lookahead.rules_to_start(
  self,
  grammar: ProofOnly<Grammar>,
  name: Size,
  next: Size?,
) -> List<Size> {
  proved require @lists_rules(grammar)
  claim result.all_distinct(rule => rule)
  claim every rule: Size {
    result.has(rule) == (is_used_for(grammar, name, rule) and has_code(@starts, rule, next))
  }

  code = next else return []
  var found = List<Size>()
  for done, group in @by_name[name] {
    invariant found
      == rules_in(@by_name[name][..done]).filter(rule => has_code(@starts, rule, code))

    if not group.starts.has(code) { continue }
    spec before = found
    for at, rule in group.rules {
      invariant found == before + group.rules[..at].filter(each => has_code(@starts, each, code))

      if @starts[rule].has(code) { found.push(rule) }
    }
  }

  found
}

pub fn Lookahead.can_follow(self, name: Size, next: Size?) -> Bool {
  claim result == has_code(@sets.follows, name, next)

  next is some(code) and @sets.follows[name].has(code)
}

fn token_codes(tokens: Set<Text>) -> Map<Text, Size> {
  var codes = Map<Text, Size>()
  codes.reserve(tokens.size)
  for token in tokens { codes[token] = end_code + 1 + codes.size }
  codes
}

// The FIRST and FOLLOW sets of each name, as far as they're known.
type Sets {
  codes: Map<Text, Size>,
  firsts: List<BitSet>,
  follows: List<BitSet>,
  can_be_empty: List<Bool>,
}

// Applies every used rule once, and returns whether that added anything.
fn Sets.grow(edit self, grammar: Grammar, is_used: [Bool]) -> Bool {
  claim keeps_ends(old @follows, @follows)
  claim result or every at, rule in grammar.rules { not is_used[at] or @has_applied(rule) }

  var has_grown = false
  for at, rule in grammar.rules {
    // A round that adds nothing tries every rule on the same sets.
    invariant has_grown or identical(self, old self)
    invariant has_grown or every done, earlier in grammar.rules[..at] {
      not is_used[done] or (old self).has_applied(earlier)
    }

    if not is_used[at] { continue }
    if not @can_be_empty[rule.name]
        and rule.symbols.all(symbol => symbol is :name(name) and @can_be_empty[name]) {
      @can_be_empty[rule.name] = true
      has_grown = true
    }

    first = @next_at(rule.symbols, BitSet.new())
    if merge(edit @firsts[rule.name], first) { has_grown = true }
    if @grow_follows(rule) { has_grown = true }
  }

  has_grown
}

// Adds what can follow each name in the rule, and returns whether any of that was new.
fn Sets.grow_follows(edit self, rule: Rule) -> Bool {
  claim keeps_ends(old @follows, @follows)
  claim result or (identical(self, old self) and @has_follows(rule, rule.symbols.size))

  var has_grown = false
  for at, symbol in rule.symbols {
    invariant has_grown or (identical(self, old self) and (old self).has_follows(rule, at))

    :name(name) = symbol else continue
    next = @next_at(rule.symbols[at + 1..], @follows[rule.name])
    if merge(edit @follows[name], next) { has_grown = true }
  }

  has_grown
}

// Adds `more` to the set, and returns whether any of it was new.
fn merge(edit set: BitSet, more: BitSet) -> Bool {
  if set.has_all(more) { return false }
  set.add_all(more)
  true
}

// Returns what can come next at the start of these symbols, given what can come after them.
fn Sets.next_at(self, symbols: [Symbol], after: BitSet) -> BitSet {
  claim every code: Size? {
    if @may_begin(symbols, code, holds(after, code)) { holds(result, code) }
  }

  var next = BitSet.new()
  for at, symbol in symbols {
    invariant every code: Size? {
      if @may_begin(symbols, code, holds(after, code)) {
        holds(next, code) or @may_begin(symbols[at..], code, holds(after, code))
      }
    }

    match symbol {
      :token(token) => {
        next.add(@codes[token])
        return next
      }
      :name(name) => {
        next.add_all(@firsts[name])
        if not @can_be_empty[name] { return next }
      }
    }
  }

  next.add_all(after)
  next
}
