// Small grammars for tests, and a slow count of their parses that shares no code with the real one.
import big { Nat }
import random { Rng }
import ./grammar { Grammar, Rule, Symbol }

pub type Shape = tiny | mixed | unfinished

// Returns a grammar with the tokens a and b. These often have empty rules, repeated rules, cycles,
// and names that match nothing or are never used.
pub fn random_grammar(shape: Shape, seed: Int) -> Grammar {
  match shape {
    :tiny => tiny_grammar(seed)
    :mixed => mixed_grammar(seed)
    :unfinished => unfinished_grammar(seed)
  }
}

// It has up to three names, and three symbols in a rule.
fn tiny_grammar(seed: Int) -> Grammar {
  var rng = random.new(seed), rules = List<Rule>()
  names: List<Text> = ["s", "t", "u"][..rng.between(1, 3)].map(name => "{name}")
  for name in 0..names.size {
    for number in 1..=rng.between(1, 3) {
      var symbols = List<Symbol>()
      for _ in 0..[0, 1, 1, 1, 2, 2, 2, 3][rng.below(8)] {
        symbols.push(match rng.below(6) {
          0 | 1 => :token("a")
          2 => :token("b")
          else => :name(rng.below(names.size))
        })
      }

      rules.push(Rule { name, symbols, number, line: rules.size + 1 })
    }
  }

  Grammar { names, rules }
}

// It has up to six names, and six symbols in a rule. Its rules are in any order, and it starts at
// any name.
fn mixed_grammar(seed: Int) -> Grammar {
  var rng = random.new(seed), bodies = List<Body>()
  name_count = rng.between(2, 6)
  for name in 0..name_count {
    // Without a short rule for each name, few long rules would match a short input.
    bodies.push((name, List.filled(rng.below(2), Symbol.token(["a", "b"][rng.below(2)]))))
    for _ in 0..rng.between(1, 2) {
      symbols = List<Symbol>.filled_by(rng.between(1, 6), _ => {
        if rng.chance(0.3) {
          :token(["a", "b"][rng.below(2)])
        } else {
          :name(rng.below(name_count))
        }
      })

      bodies.push((name, symbols))
    }
  }

  Grammar { ..shuffled_grammar(edit rng, name_count, bodies), start: rng.below(name_count) }
}

// It's a mixed grammar in which some names have lost their base cases.
fn unfinished_grammar(seed: Int) -> Grammar {
  var grammar = mixed_grammar(seed), rng = random.new(seed + 1)
  forgotten = grammar.names.map(_ => rng.chance(0.5))
  for edit rule in grammar.rules {
    if forgotten[rule.name] and rule.symbols.all(symbol => symbol is :token(_)) {
      rule.symbols.push(:name(rule.name))
    }
  }

  grammar
}

// A rule's name and symbols.
pub type Body = (Size, List<Symbol>)

// Returns a grammar with these rules, in a random order.
pub fn shuffled_grammar(edit rng: Rng, name_count: Size, take bodies: List<Body>) -> Grammar {
  rng.shuffle(edit bodies)
  var rules = List<Rule>()
  for (name, symbols) in bodies {
    number = rules.count(rule => rule.name == name) + 1
    rules.push(Rule { name, symbols, number, line: rules.size + 1 })
  }

  Grammar { names: List.filled_by(name_count, name => "n{name}"), rules }
}

// Returns a grammar's file, with one rule on each line. It doesn't say which name is the start.
pub fn written_out(grammar: Grammar) -> Text {
  grammar.rules.map(rule => grammar.rule_text(rule)).join("\n")
}

// Returns every sequence of a and b with this length.
pub fn inputs_of_length(length: Size) -> List<List<Str>> {
  List.filled_by(1 << length, bits => {
    List<Str>.filled_by(length, at => if ((bits >> at) & 1) == 0 { "a" } else { "b" })
  })
}

pub fn inputs_up_to(length: Size) -> List<List<Str>> {
  List.filled_by(length + 1, each => each).flat_map(each => inputs_of_length(each))
}

// A name, and the start and end of a span.
pub type Cell = (Size, Size, Size)

// Returns the cell whose trees are the parses of an input with this many tokens.
pub fn whole_input(grammar: Grammar, length: Size) -> Cell { (grammar.start, 0, length) }

// The trees of one name over one span, by what's directly below the root: each entry has the cells
// of the names in one rule, for one way to divide the span among its symbols.
type Divisions = List<List<Cell>>

pub type Model { divisions: Map<Cell, Divisions>, counts: Map<Cell, Nat> }

pub fn Model.new(grammar: Grammar, tokens: [Str]) -> Model {
  var all = Map<Cell, Divisions>()
  for rule in grammar.rules {
    for from in 0..=tokens.size {
      for to in from..=tokens.size {
        all.get_or_insert((rule.name, from, to), []).append(divide(rule.symbols, tokens, from, to))
      }
    }
  }

  // A cell has a tree if all the cells in one of its divisions have.
  var has_tree = Set<Cell>()
  loop {
    known = has_tree.size
    for cell, divisions in all {
      if divisions.any(cells => cells.all(part => has_tree.has(part))) { has_tree.add(cell) }
    }

    if has_tree.size == known { break }
  }

  for _, edit divisions in all {
    divisions.retain(cells => cells.all(part => has_tree.has(part)))
  }

  // A cell gets a number once all that's below it has one. The rest have trees of any height.
  var counts = Map<Cell, Nat>()
  loop {
    known = counts.size
    for cell, divisions in all {
      if counts.has(cell) or not divisions.all(cells => cells.all(part => counts.has(part))) {
        continue
      }

      var total = Nat.zero()
      for cells in divisions {
        var product = Nat.from_u64(1)
        for part in cells { product = product.mul(counts[part]) }
        total = total.add(product)
      }

      counts[cell] = total
    }

    if counts.size == known { break }
  }

  Model { divisions: all, counts }
}

fn divide(symbols: [Symbol], tokens: [Str], from: Size, to: Size) -> Divisions {
  var found: Divisions = []
  match symbols.first() {
    none => if from == to { found.push([]) }
    some(:token(token)) => if from < to and tokens[from] == token {
      found = divide(symbols[1..], tokens, from + 1, to)
    }
    some(:name(name)) => for middle in from..=to {
      for rest in divide(symbols[1..], tokens, middle, to) {
        found.push([(name, from, middle)] + rest)
      }
    }
  }

  found
}

// Returns none if there are infinitely many trees.
pub fn Model.number(self, cell: Cell) -> Nat? { @counts.get(cell) }

pub fn Model.count(self, cell: Cell) -> Text { @number(cell)?.decimal() else "infinite" }

// Returns the number of parses of the tokens, as a report would write it.
pub fn count_parses(grammar: Grammar, tokens: [Str]) -> Text {
  Model(grammar, tokens).count(whole_input(grammar, tokens.size))
}

// Returns the cells that appear in some tree of `root`.
pub fn Model.cells_below(self, root: Cell) -> List<Cell> {
  var found: List<Cell> = [root], at = 0
  while at < found.size {
    for cells in @divisions[found[at]] {
      for part in cells { _ = found.push_unique(part) }
    }

    at += 1
  }

  found
}

// Returns the ambiguity to show among these cells: the shortest span with several trees, then the
// leftmost, and then the first name whose trees differ in their top rule or division.
pub fn Model.shortest_ambiguity(self, cells: [Cell]) -> Cell? {
  several = cells.filter(cell => @count(cell) != "0" and @count(cell) != "1")
  (_, from, to) = try several.min_by(cell => (cell.2 - cell.1, cell.1))
  forks = several.filter(cell => cell.1 == from and cell.2 == to and @divisions[cell].size > 1)
  forks.min_by(cell => cell.0) else panic("readings part ways in the shortest ambiguous span")
}

// Returns whether the name has a tree for some input, of any length, that begins with these tokens.
// The position at their end stands for all the later ones too.
pub fn can_begin(grammar: Grammar, name: Size, tokens: [Str]) -> Bool {
  positions = List<Size>.filled_by(tokens.size + 1, at => at)
  var has_tree = Set<Cell>()
  loop {
    known = has_tree.size
    for rule in grammar.rules {
      for from in positions {
        var ends: List<Size> = [from]
        for symbol in rule.symbols {
          ends = positions.filter(to => ends.any(at => match symbol {
            :token(token) => if at == tokens.size {
              to == at
            } else {
              to == at + 1 and tokens[at] == token
            }
            :name(inner) => has_tree.has((inner, at, to))
          }))
        }

        for to in ends { has_tree.add((rule.name, from, to)) }
      }
    }

    if has_tree.size == known { return has_tree.has((name, 0, tokens.size)) }
  }
}

// Returns whether some valid input's tree has the rule. It gives each name a copy that has just
// the trees with that rule in them, and asks whether the start name's copy matches something.
pub fn is_used(grammar: Grammar, wanted: Size) -> Bool {
  offset = grammar.names.size
  var rules = copy grammar.rules
  rules.push(Rule { ..grammar.rules[wanted], name: offset + grammar.rules[wanted].name })
  for rule in grammar.rules {
    for at, symbol in rule.symbols {
      :name(name) = symbol else continue
      var symbols = copy rule.symbols
      symbols[at] = :name(offset + name)
      rules.push(Rule { ..rule, name: offset + rule.name, symbols })
    }
  }

  can_begin(Grammar { names: grammar.names + grammar.names, rules }, offset + grammar.start, [])
}

pub fn without_unused_rules(grammar: Grammar) -> Grammar {
  used = List<Size>.filled_by(grammar.rules.size, at => at).filter(at => is_used(grammar, at))
  Grammar { ..grammar, rules: used.map(at => grammar.rules[at]) }
}

// Returns every sequence of up to `length` of the grammar's tokens, in the order that cover uses.
pub fn ordered_inputs(grammar: Grammar, length: Size) -> List<List<Str>> {
  var tokens = List<Str>()
  for rule in grammar.rules {
    for symbol in rule.symbols {
      if symbol is :token(token) { _ = tokens.push_unique(token) }
    }
  }

  var inputs: List<List<Str>> = [[]], at = 0
  while at < inputs.size and inputs[at].size < length {
    for token in tokens { inputs.push(inputs[at] + [token]) }
    at += 1
  }

  inputs
}

// A chain's first rule, and then in turn a position among the last rule's symbols, and a rule for
// the name there.
pub type Chain = List<Size>

// Returns every chain of depth 1 to `depth` whose rules are all used.
pub fn usable_chains(grammar: Grammar, depth: Size) -> List<Chain> {
  used = List<Size>.filled_by(grammar.rules.size, at => at).filter(at => is_used(grammar, at))
  var chains: List<Chain> = used.map(rule => [rule]), done = 0
  while done < chains.size and chains[done].size < 2 * depth - 1 {
    chain = chains[done]
    for at, symbol in grammar.rules[chain[chain.size - 1]].symbols {
      for rule in used {
        if symbol == :name(grammar.rules[rule].name) { chains.push(chain + [at, rule]) }
      }
    }

    done += 1
  }

  chains
}

// Returns the divisions of the cell's trees that have this rule at the top.
pub fn Model.divisions_by(self, rule: Rule, tokens: [Str], cell: Cell) -> Divisions {
  if rule.name != cell.0 { return [] }
  divide(rule.symbols, tokens, cell.1, cell.2)
    .filter(cells => cells.all(part => @count(part) != "0"))
}

// Returns the chains of depth 1 to `depth` that are in some tree of the whole input.
pub fn chains_in(grammar: Grammar, tokens: [Str], depth: Size) -> Set<Chain> {
  trees = Model(grammar, tokens)
  cells = trees.cells_below(whole_input(grammar, tokens.size))

  // For each cell, the chains that start at the top of one of its trees.
  var on_top = Map.of(cells, cell => (cell, Set<Chain>()))
  for _ in 0..depth {
    below = copy on_top
    for cell in cells {
      for position, rule in grammar.rules {
        places = List<Size>
          .filled_by(rule.symbols.size, at => at)
          .filter(at => rule.symbols[at] is :name(_))
        for parts in trees.divisions_by(rule, tokens, cell) {
          on_top[cell].add([position])
          for index, part in parts {
            for chain in below[part] { on_top[cell].add([position, places[index]] + chain) }
          }
        }
      }
    }
  }

  Set.of(on_top.values().flat_map(chains => chains.keys()))
}
