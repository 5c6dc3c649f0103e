// Why looking ahead never rules out a part of a real parse.
part of lookahead

spec fn holds(set: BitSet, next: Size?) -> Bool { next is some(code) and set.has(code) }

spec fn has_code(sets: [BitSet], at: Int, next: Size?) -> Bool {
  0 <= at < sets.size and holds(sets[at], next)
}

spec fn keeps_ends(before: [BitSet], follows: [BitSet]) -> Bool {
  every name: Size {
    if has_code(before, name, end_code) { has_code(follows, name, end_code) }
  }
}

spec fn Sets.may_vanish(self, symbol: Symbol) -> Bool {
  symbol is :name(name) and name < @can_be_empty.size and @can_be_empty[name]
}

// The sets let this code come next at the start of the symbols, given whether it can come after.
spec fn Sets.may_begin(self, symbols: [Symbol], code: Size?, may_follow: Bool) -> Bool {
  if symbols.size == 0 { return may_follow }
  match symbols[0] {
    :token(token) => @codes.get(token) == code
    :name(name) => has_code(@firsts, name, code)
      or (@may_vanish(symbols[0]) and @may_begin(symbols[1..], code, may_follow))
  }
}

// The sets have all that can follow the names among the rule's first `count` symbols.
spec fn Sets.has_follows(self, rule: Rule, count: Int) -> Bool {
  every at, symbol in rule.symbols {
    every code: Size? {
      if at < count
          and symbol is :name(name)
          and @may_begin(rule.symbols[at + 1..], code, has_code(@follows, rule.name, code)) {
        has_code(@follows, name, code)
      }
    }
  }
}

// Applying the rule again would add nothing.
spec fn Sets.has_applied(self, rule: Rule) -> Bool {
  (@may_vanish(:name(rule.name)) or any symbol in rule.symbols { not @may_vanish(symbol) })
    and @has_follows(rule, rule.symbols.size)
    and every code: Size? {
      if @may_begin(rule.symbols, code, false) { has_code(@firsts, rule.name, code) }
    }
}

pub spec fn Lookahead.is_settled(self, grammar: Grammar) -> Bool {
  opaque

  has_code(@sets.follows, grammar.start, end_code) and every at, rule in grammar.rules {
    if usage.is_used(grammar, Size(at)) {
      @sets.has_applied(rule) and every code: Size? {
        if @sets.may_begin(rule.symbols, code, has_code(@sets.follows, rule.name, code)) {
          has_code(@starts, at, code)
        }
      }
    }
  }
}

pub spec fn is_used_for(grammar: Grammar, name: Size, rule: Size) -> Bool {
  grammar.rules.get(rule)?.name == name and usage.is_used(grammar, rule)
}

spec fn rules_in(groups: [Group]) -> [Size] { groups.flat_map(group => group.rules) }

spec fn Group.has_starts(self, starts: [BitSet]) -> Bool {
  every rule in @rules {
    every code: Size? {
      if has_code(starts, rule, code) { holds(@starts, code) }
    }
  }
}

// Each rule that's used is listed once, in one of its name's groups, and nothing else is.
pub spec fn Lookahead.lists_rules(self, grammar: Grammar) -> Bool {
  opaque

  @by_name.size == grammar.names.size and every name, groups in @by_name {
    rules_in(groups).all_distinct(rule => rule)
      and (every group in groups { group.has_starts(@starts) })
      and every rule: Size {
        rules_in(groups).has(rule) == is_used_for(grammar, Size(name), rule)
      }
  }
}

pub spec fn Lookahead.code_at(self, tokens: [Str], at: Int) -> Size? {
  if 0 <= at < tokens.size { @sets.codes.get(tokens[at]) } else { end_code }
}

pub spec fn Lookahead.lets_start(self, rule: Int, tokens: [Str], at: Int) -> Bool {
  has_code(@starts, rule, @code_at(tokens, at))
}

pub spec fn Lookahead.lets_end(self, name: Int, tokens: [Str], at: Int) -> Bool {
  has_code(@sets.follows, name, @code_at(tokens, at))
}

proof fn Sets.split_beginning(
  self,
  front: [Symbol],
  back: [Symbol],
  code: Size?,
  may_follow: Bool,
) {
  require @may_begin(front + back, code, may_follow)
  claim @may_begin(front, code, false)
    or (@may_begin(back, code, may_follow) and every symbol in front { @may_vanish(symbol) })

  if front.size > 0 and @may_begin(front[1..] + back, code, may_follow) {
    @split_beginning(front[1..], back, code, may_follow)
  }
}

// The input takes no token at this position but the sample's.
pub spec fn agrees_at(input: Input, tokens: [Str], at: Int) -> Bool {
  every token: Text {
    if input.takes(at, token) { Input.sample(tokens).takes(at, token) }
  }
}

proof fn Lookahead.foresees(
  self,
  grammar: Grammar,
  tokens: [Str],
  input: Input,
  symbols: [Symbol],
  rules: [Size],
  from: Int,
  to: Int,
  may_follow: Bool,
) {
  require @is_settled(grammar), from < to or may_follow
  require input.covers(grammar, symbols, rules, from, to), agrees_at(input, tokens, from)
  require usage.are_used(grammar, rules)
  decreases rules.size
  claim @sets.may_begin(symbols, @code_at(tokens, from), may_follow)

  if symbols.size > 0 and symbols[0] is :name(_) {
    rule = grammar.rules[rules[0]]
    @foresees(grammar, tokens, input, rule.symbols + symbols[1..], rules[1..], from, to, may_follow)
    @sets.split_beginning(rule.symbols, symbols[1..], @code_at(tokens, from), may_follow)
  }
}

// The start name may end where the input does.
pub proof fn Lookahead.allows_whole(self, grammar: Grammar, tokens: [Str]) {
  require @is_settled(grammar)
  claim @lets_end(grammar.start, tokens, tokens.size)
}

// If the rest of a rule matches the next token, or is empty where its name may end, then what comes
// before that rest is allowed too: the rule's start, or the end of a name in it.
pub proof fn Lookahead.allows_rest(
  self,
  grammar: Grammar,
  tokens: [Str],
  input: Input,
  at: Size,
  matched: Size,
  rules: [Size],
  from: Int,
  to: Int,
) {
  require @is_settled(grammar), at < grammar.rules.size
  require usage.is_used(grammar, at), usage.are_used(grammar, rules)

  spec rule = grammar.rules[at]

  require matched <= rule.symbols.size, from < to or @lets_end(rule.name, tokens, to)
  require input.covers(grammar, rule.symbols[matched..], rules, from, to),
    agrees_at(input, tokens, from)

  claim if matched == 0 { @lets_start(at, tokens, from) }
  claim if matched > 0 and rule.symbols[matched - 1] is :name(name) {
    @lets_end(name, tokens, from)
  }

  @foresees(
    grammar,
    tokens,
    input,
    rule.symbols[matched..],
    rules,
    from,
    to,
    @lets_end(rule.name, tokens, from),
  )
}
