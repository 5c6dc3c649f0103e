// A context-free grammar. Names and rules are referred to by their positions in its lists.

pub type Symbol = token(Text) | name(Size)

// One alternative for a name. `number` counts that name's alternatives from 1, and `line` is where
// this one is in the grammar's file.
pub data Rule { name: Size, symbols: List<Symbol>, number: Int, line: Int }

pub data Grammar { names: List<Text>, rules: List<Rule>, start: Size = 0 }

// Where a name stands in a rule: `at` is its position among the rule's symbols.
pub data Place { rule: Size, at: Size, name: Size }

// Returns the token as it's written in a grammar.
pub fn quoted(token: Str) -> Text { `"` + token.replace(`\`, `\\`).replace(`"`, `\"`) + `"` }

// Returns what a tree calls the rule, such as sum#2.
pub fn Grammar.rule_label(self, rule: Rule) -> Text { "{@names[rule.name]}#{rule.number}" }

// Returns the rule as it's written in a grammar.
pub fn Grammar.rule_text(self, rule: Rule) -> Text {
  words = rule.symbols.map(symbol => match symbol {
    :token(token) => quoted(token)
    :name(name) => copy @names[name]
  })

  right_side = if words.is_empty() { "%empty" } else { words.join(" ") }
  "{@names[rule.name]} -> {right_side}"
}

// Each of the first `count` rules is listed once, under its name, and nothing else is.
pub spec fn Grammar.is_listed_in(self, by_name: [List<Size>], count: Int) -> Bool {
  by_name.size == @names.size
    and (every at, rule in @rules {
      at >= count or (rule.name < by_name.size and by_name[rule.name].has(at))
    })
    and every name, listed in by_name {
      listed.all_distinct(at => at)
        and every at in listed { at < count and @rules.get(at)?.name == name }
    }
}

// Returns the positions of each name's rules.
pub fn Grammar.rules_by_name(self) -> List<List<Size>> {
  claim @is_listed_in(result, @rules.size)

  var by_name = List.filled(@names.size, List<Size>())
  for at, rule in @rules { by_name[rule.name].push(at) }
  by_name
}

pub spec fn Grammar.has_place(self, place: Place) -> Bool {
  place.rule < @rules.size and @rules[place.rule].symbols.get(place.at) == :name(place.name)
}

pub fn Grammar.places_in(self, rule: Size) -> List<Place> {
  claim every place in result { place.rule == rule and @has_place(place) }
  claim every at, symbol in @rules[rule].symbols {
    if symbol is :name(name) { result.has(Place { rule, at, name }) }
  }

  var places = List<Place>()
  for at, symbol in @rules[rule].symbols {
    if symbol is :name(name) { places.push(Place { rule, at, name }) }
  }

  places
}

// Returns, for each name, the positions of the rules that have it among their symbols.
pub fn Grammar.rules_using(self) -> List<List<Size>> {
  claim result.size == @names.size
  claim every at, rule in @rules {
    every symbol in rule.symbols {
      if symbol is :name(name) { name < result.size and result[name].has(Size(at)) }
    }
  }

  var users = List.filled(@names.size, List<Size>())
  for at, rule in @rules {
    for symbol in rule.symbols {
      if symbol is :name(name) and users[name].last() != at { users[name].push(at) }
    }
  }

  users
}

// Returns each token once, in the order in which they first appear.
pub fn Grammar.tokens(self) -> Set<Text> {
  claim every rule in @rules { are_listed(rule.symbols, result.keys()) }

  var tokens = Set<Text>()
  for done, rule in @rules {
    for at, symbol in rule.symbols {
      invariant every earlier in @rules[..done] { are_listed(earlier.symbols, tokens.keys()) }
      invariant are_listed(rule.symbols[..at], tokens.keys())

      if symbol is :token(token) { tokens.add(token) }
    }
  }

  tokens
}

pub spec fn are_listed(symbols: [Symbol], tokens: [Text]) -> Bool {
  every symbol in symbols {
    if symbol is :token(token) { tokens.has(token) }
  }
}
