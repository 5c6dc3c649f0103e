// Works out which tokens can come at each end of a rule, so that the parser can skip rules that the
// next token rules out. Without this, a right-recursive list would take quadratic time and memory,
// since every item would seem to end all the lists around it. It still does if the token that
// continues the list can also follow it, anywhere in the grammar.
part proofs/looking_ahead

import bitset { BitSet }
import ./grammar { Grammar, Rule, Symbol }
import ./meaning { Input }

// The sets hold a code for each token of the grammar, and one for the end of the input.
const end_code = 0

pub type Lookahead {
  sets: Sets,
  starts: List<BitSet>,  // By rule, what can come next where it starts.
}

pub fn Lookahead.new(grammar: Grammar) -> Lookahead {
  claim result.is_settled(grammar)

  var sets = Sets {
    codes: token_codes(grammar),
    firsts: List.filled(grammar.names.size, BitSet.new()),
    follows: List.filled(grammar.names.size, BitSet.new()),
    can_be_empty: List.filled(grammar.names.size, false),
  }

  sets.follows[grammar.start].add(end_code)
  while sets.grow(grammar) {}

  starts = grammar.rules.map(rule => sets.next_at(rule.symbols, sets.follows[rule.name]))
  Lookahead { sets, starts }
}

// Returns the code for a token, or for the end of the input. A token that's not in the grammar has
// none.
pub fn Lookahead.code(self, next: Str?) -> Size? { @sets.codes.get(next else return end_code) }

pub fn Lookahead.can_start(self, rule: Size, next: Size?) -> Bool {
  claim result == has_code(@starts, rule, next)

  next is some(code) and @starts[rule].has(code)
}

pub fn Lookahead.can_follow(self, name: Size, next: Size?) -> Bool {
  claim result == has_code(@sets.follows, name, next)

  next is some(code) and @sets.follows[name].has(code)
}

fn token_codes(grammar: Grammar) -> Map<Text, Size> {
  var codes = Map<Text, Size>()
  for rule in grammar.rules {
    for symbol in rule.symbols {
      if symbol is :token(token) and not codes.has(token) {
        codes[token] = end_code + 1 + codes.size
      }
    }
  }

  codes
}

// The FIRST and FOLLOW sets of each name, as far as they're known.
type Sets {
  codes: Map<Text, Size>,
  firsts: List<BitSet>,
  follows: List<BitSet>,
  can_be_empty: List<Bool>,
}

// Applies every rule once, and returns whether that added anything.
fn Sets.grow(edit self, grammar: Grammar) -> Bool {
  claim keeps_ends(old @follows, @follows)
  claim result or every rule in grammar.rules { @has_applied(rule) }

  var has_grown = false
  for rule in grammar.rules {
    // A round that adds nothing tries every rule on the same sets.
    invariant has_grown or identical(self, old self)

    if not @can_be_empty[rule.name]
        and rule.symbols.all(symbol => symbol is :name(name) and @can_be_empty[name]) {
      @can_be_empty[rule.name] = true
      has_grown = true
    }

    first = @next_at(rule.symbols, BitSet.new())
    if merge(edit @firsts[rule.name], first) { has_grown = true }
    if @grow_follows(rule) { has_grown = true }
  }

  has_grown
}

// Adds what can follow each name in the rule, and returns whether any of that was new.
fn Sets.grow_follows(edit self, rule: Rule) -> Bool {
  claim keeps_ends(old @follows, @follows)
  claim result or (identical(self, old self) and @has_follows(rule, rule.symbols.size))

  var has_grown = false
  for at, symbol in rule.symbols {
    invariant has_grown or (identical(self, old self) and (old self).has_follows(rule, at))

    :name(name) = symbol else continue
    next = @next_at(rule.symbols[at + 1..], @follows[rule.name])
    if merge(edit @follows[name], next) { has_grown = true }
  }

  has_grown
}

// Adds `more` to the set, and returns whether any of it was new.
fn merge(edit set: BitSet, more: BitSet) -> Bool {
  if set.has_all(more) { return false }
  set.add_all(more)
  true
}

// Returns what can come next at the start of these symbols, given what can come after them.
fn Sets.next_at(self, symbols: [Symbol], after: BitSet) -> BitSet {
  claim every code: Size? {
    if @may_begin(symbols, code, holds(after, code)) { holds(result, code) }
  }

  var next = BitSet.new()
  for at, symbol in symbols {
    invariant every code: Size? {
      if @may_begin(symbols, code, holds(after, code)) {
        holds(next, code) or @may_begin(symbols[at..], code, holds(after, code))
      }
    }

    match symbol {
      :token(token) => {
        next.add(@codes[token])
        return next
      }
      :name(name) => {
        next.add_all(@firsts[name])
        if not @can_be_empty[name] { return next }
      }
    }
  }

  next.add_all(after)
  next
}
