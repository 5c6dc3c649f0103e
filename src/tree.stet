// One parse tree. It's kept flat, since a tree can be as deep as its input is long.
import ./grammar { Grammar, Symbol, quoted }

// A tree's rules in preorder, which is the order in which a leftmost derivation applies them.
pub type Tree = List<Size>

// The definition of a valid tree: replacing the leftmost name in `symbols` by each of the rules in
// turn leaves exactly these tokens.
pub spec fn derives(grammar: Grammar, symbols: [Symbol], rules: [Size], tokens: [Str]) -> Bool {
  decreases (rules.size, tokens.size)

  if symbols.size == 0 { return rules.size == 0 and tokens.size == 0 }
  match symbols[0] {
    :token(token) =>
      tokens.size > 0 and tokens[0] == token and derives(grammar, symbols[1..], rules, tokens[1..])
    :name(name) => rules.size > 0
      and rules[0] < grammar.rules.size
      and grammar.rules[rules[0]].name == name
      and derives(grammar, grammar.rules[rules[0]].symbols + symbols[1..], rules[1..], tokens)
  }
}

// Returns whether this is a tree of the name over exactly these tokens.
pub fn is_valid(grammar: Grammar, name: Size, tree: Tree, tokens: [Str]) -> Bool {
  claim result == derives(grammar, [:name(name)], tree, tokens)

  var pending: List<Symbol> = [:name(name)]  // The leftmost symbol is last.
  var applied: Size = 0, matched: Size = 0
  while pending.size > 0 {
    invariant derives(grammar, [:name(name)], tree, tokens)
      == derives(grammar, pending.reversed(), tree[applied..], tokens[matched..])

    match pending.remove(pending.size - 1) {
      :token(token) => {
        if matched == tokens.size or tokens[matched] != token { return false }
        matched += 1
      }
      :name(next) => {
        rule = grammar.rules.get(tree.get(applied) else return false) else return false
        if rule.name != next { return false }
        pending.append(rule.symbols.reversed())
        applied += 1
      }
    }
  }

  applied == tree.size and matched == tokens.size
}

// What's met on a walk around a tree, from left to right.
type Step = enter(rule: Size) | token(Str) | leave

fn walk(grammar: Grammar, tree: Tree, visit: fn(Step)) {
  // Each entry is a rule that has been entered, and how many of its symbols have been passed.
  var open = List<(Size, Size)>()
  for entered in tree {
    visit(:enter(entered))
    open.push((entered, 0))
    while open.pop() is some((rule, passed)) {
      symbol = grammar.rules[rule].symbols.get(passed) else {
        visit(:leave)
        continue
      }

      open.push((rule, passed + 1))
      :token(token) = symbol else break
      visit(:token(token))
    }
  }
}

pub fn tokens_of(grammar: Grammar, tree: Tree) -> List<Text> {
  var found = List<Text>()
  walk(grammar, tree, step => if step is :token(token) { found.push(token) })
  found
}

// Returns the whole tree, as in (sum#1 (sum#2 "n") "+" (sum#2 "n")).
pub fn text(grammar: Grammar, tree: Tree) -> Text {
  var out = ""
  walk(grammar, tree, step => match step {
    :enter(rule) => out.add(" ({grammar.rule_label(grammar.rules[rule])}")
    :token(token) => out.add(" {quoted(token)}")
    :leave => out.add(")")
  })

  out.trim_start()
}

// Shows how the tree's top rule divides the tokens among its names, as in ‹n + n› + ‹n›.
pub fn grouping(grammar: Grammar, tree: Tree) -> Text {
  var out = "", depth = 0, starts_group = false
  walk(grammar, tree, step => match step {
    :enter(_) => {
      depth += 1
      if depth == 2 {
        out.add(" ‹")
        starts_group = true
      }
    }
    :token(token) => {
      if depth == 1 or not starts_group { out.add(" ") }
      out.add(token)
      starts_group = false
    }
    :leave => {
      if depth == 2 { out.add("›") }
      depth -= 1
    }
  })

  out.trim_start()
}
