// Works out which tokens can come at each end of a rule, so that the parser can skip rules that the
// next token rules out. Without this, a right-recursive list would take quadratic time and memory,
// since every item would seem to end all the lists around it.
import bitset { BitSet }
import ./grammar { Grammar, Symbol }

// The sets hold a code for each token of the grammar, and one for the end of the input.
const end_code = 0

pub type Lookahead {
  codes: Map<Text, Size>,
  starts: List<BitSet>,   // By rule, what can come next where it starts.
  follows: List<BitSet>,  // By name, what can come after it.
}

pub fn Lookahead.new(grammar: Grammar) -> Lookahead {
  var sets = Sets {
    codes: token_codes(grammar),
    firsts: List.filled(grammar.names.size, BitSet.new()),
    follows: List.filled(grammar.names.size, BitSet.new()),
    can_be_empty: List.filled(grammar.names.size, false),
  }

  sets.follows[grammar.start].add(end_code)
  while sets.grow(grammar) {}

  starts = grammar.rules.map(rule => sets.next_at(rule.symbols, sets.follows[rule.name]))
  Lookahead { codes: take sets.codes, starts, follows: take sets.follows }
}

// Returns the code for a token, or for the end of the input. A token that's not in the grammar has
// none.
pub fn Lookahead.code(self, next: Str?) -> Size? { @codes.get(next else return end_code) }

pub fn Lookahead.can_start(self, rule: Size, next: Size?) -> Bool {
  next is some(code) and @starts[rule].has(code)
}

pub fn Lookahead.can_follow(self, name: Size, next: Size?) -> Bool {
  next is some(code) and @follows[name].has(code)
}

fn token_codes(grammar: Grammar) -> Map<Text, Size> {
  var codes = Map<Text, Size>()
  for rule in grammar.rules {
    for symbol in rule.symbols {
      if symbol is :token(token) and not codes.has(token) {
        codes[token] = end_code + 1 + codes.size
      }
    }
  }

  codes
}

// The FIRST and FOLLOW sets of each name, as far as they're known.
type Sets {
  codes: Map<Text, Size>,
  firsts: List<BitSet>,
  follows: List<BitSet>,
  can_be_empty: List<Bool>,
}

// Applies every rule once, and returns whether that added anything.
fn Sets.grow(edit self, grammar: Grammar) -> Bool {
  before = @fact_count()
  for rule in grammar.rules {
    if rule.symbols.all(symbol => symbol is :name(name) and @can_be_empty[name]) {
      @can_be_empty[rule.name] = true
    }

    first = @next_at(rule.symbols, BitSet.new())
    @firsts[rule.name].add_all(first)
    for at, symbol in rule.symbols {
      :name(name) = symbol else continue
      next = @next_at(rule.symbols[at + 1..], @follows[rule.name])
      @follows[name].add_all(next)
    }
  }

  @fact_count() > before
}

fn Sets.fact_count(self) -> Int {
  @firsts.sum(set => set.count())
    + @follows.sum(set => set.count())
    + @can_be_empty.count(can => can)
}

// Returns what can come next at the start of these symbols, given what can come after them.
fn Sets.next_at(self, symbols: [Symbol], after: BitSet) -> BitSet {
  var next = BitSet.new()
  for symbol in symbols {
    match symbol {
      :token(token) => {
        next.add(@codes[token])
        return next
      }
      :name(name) => {
        next.add_all(@firsts[name])
        if not @can_be_empty[name] { return next }
      }
    }
  }

  next.add_all(after)
  next
}
