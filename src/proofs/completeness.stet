// A faithful forest holds every one of the grammar's trees that it's built for.
part of faithful

spec fn Subject.finds(
  self,
  trees: Forest,
  label: Label,
  from: Size,
  to: Size,
  rules: [Size],
) -> Bool {
  opaque

  any id: Id {
    @stands_for(trees, id, label, from, to) and trees.holds(id, rules)
  }
}

proof fn Subject.finds_by_way(
  self,
  trees: Forest,
  label: Label,
  from: Size,
  to: Size,
  way: Way,
  front: [Size],
  back: [Size],
) {
  spec entry = Entry { label, span: @span_of(from, to), way }

  require @is_held_by(trees), @allows(heads_of(trees), entry), @needs(heads_of(trees), entry)
  require from <= to, trees.holds(way.left, front), trees.holds(way.right, back)

  claim @finds(trees, label, from, to, forest.own_rules(label) + front + back)

  if trees.nodes.find_where(node => node.has_entry(entry)) is some(id) {
    trees.joins(Id(id), way, front, back)
  }
}

// A rule's first symbols, with the rules of one of their trees over a part of the input.
spec data Progress { rule: Size, matched: Size, from: Size, to: Size, rules: [Size] }

spec fn Subject.reaches(self, trees: Forest, done: Progress) -> Bool {
  done.rule < @grammar.rules.size
    and done.matched <= @grammar.rules[done.rule].symbols.size
    and done.from <= done.to <= @size()
    and @finds(trees, :prefix(done.rule, done.matched), done.from, done.to, done.rules)
}

// Takes a way whose right part is the leaf, which either matches a token or ends the rule.
proof fn Subject.steps_alone(self, trees: Forest, done: Progress, label: Label, to: Size) {
  spec before = Label.prefix(done.rule, done.matched)
  spec name = @grammar.rules[done.rule].name

  require @is_held_by(trees), @reaches(trees, done), to <= @size()
  require match @next_symbol(before) {
    none => label == :name(name) and to == done.to and @lets_end(name, to)
    some(:token(token)) => label == :prefix(done.rule, done.matched + 1)
      and to == done.to + 1
      and @input().takes(done.to, token)
    some(:name(_)) => false
  }

  claim @finds(trees, label, done.from, to, done.rules)

  prove every left: Id {
    if @stands_for(trees, left, before, done.from, done.to) and trees.holds(left, done.rules) {
      @finds(trees, label, done.from, to, done.rules)
    }
  } by {
    @finds_by_way(trees, label, done.from, to, Way { left, right: leaf }, done.rules, [])
  }
}

proof fn Subject.steps_over_name(
  self,
  trees: Forest,
  done: Progress,
  name: Size,
  to: Size,
  inner: [Size],
) {
  spec before = Label.prefix(done.rule, done.matched)
  spec next = Label.prefix(done.rule, done.matched + 1)

  require @is_held_by(trees), @reaches(trees, done), to <= @size()
  require @next_symbol(before) == :name(name), @finds(trees, :name(name), done.to, to, inner)

  claim @finds(trees, next, done.from, to, done.rules + inner)

  prove every left: Id {
    every right: Id {
      if @stands_for(trees, left, before, done.from, done.to)
          and trees.holds(left, done.rules)
          and @stands_for(trees, right, :name(name), done.to, to)
          and trees.holds(right, inner) {
        @finds(trees, next, done.from, to, done.rules + inner)
      }
    }
  } by {
    @finds_by_way(trees, next, done.from, to, Way { left, right }, done.rules, inner)
  }
}

proof fn Subject.finishes_rule(self, trees: Forest, done: Progress, rest: [Size], to: Size) {
  spec rule = @grammar.rules[done.rule]

  require @is_held_by(trees), @reaches(trees, done), to <= @size(), @lets_end(rule.name, to)
  require @input().covers(@grammar, rule.symbols[done.matched..], rest, done.to, to)
  require @keeps(done.rule), @keeps_all(rest)
  decreases (rest.size, 1 + rule.symbols.size - done.matched)

  claim @finds(trees, :name(rule.name), done.from, to, done.rules + rest)

  if done.matched == rule.symbols.size {
    @steps_alone(trees, done, :name(rule.name), to)
    return
  }

  matched = done.matched + 1
  if rule.symbols[done.matched] is :name(name) {
    @input().split(@grammar, [:name(name)], rule.symbols[matched..], rest, done.to, to)
    cut = meaning.extent(@grammar, [:name(name)], rest)
    middle = done.to + cut.tokens
    (inner, later) = (rest[..cut.rules], rest[cut.rules..])
    if @scope is :whole(tokens, sets) {
      sets.allows_rest(@grammar, tokens, @input(), done.rule, matched, later, middle, to)
    }

    @finds_tree(trees, name, done.to, middle, inner)
    @steps_over_name(trees, done, name, middle, inner)
    @finishes_rule(
      trees,
      Progress { ..done, matched, to: middle, rules: done.rules + inner },
      later,
      to,
    )
  } else {
    // The next symbol is a token.
    @steps_alone(trees, done, :prefix(done.rule, matched), done.to + 1)
    @finishes_rule(trees, Progress { ..done, matched, to: done.to + 1 }, rest, to)
  }
}

proof fn Subject.finds_tree(self, trees: Forest, name: Size, from: Size, to: Size, rules: [Size]) {
  require @is_held_by(trees), @awaits(heads_of(trees), name, from), to <= @size()
  require @lets_end(name, to), @input().covers(@grammar, [:name(name)], rules, from, to)
  require @keeps_all(rules)
  decreases (rules.size, 0)
  claim @finds(trees, :name(name), from, to, rules)

  rule = rules[0]
  if @scope is :whole(tokens, sets) {
    sets.allows_rest(@grammar, tokens, @input(), rule, 0, rules[1..], from, to)
  }

  trees.leaf_holds_nothing()
  @finds_by_way(trees, :prefix(rule, 0), from, from, Way { left: leaf, right: leaf }, [], [])
  @finishes_rule(
    trees,
    Progress { rule, matched: 0, from, to: from, rules: [rule] },
    rules[1..],
    to,
  )
}
