// Says which ways a forest has to have, to hold each of a grammar's trees once and nothing else.
// This is only for claims.
part proofs/beginning, proofs/completeness, proofs/exactness, proofs/soundness

import ./count { Count }
import ./forest { Entry, Forest, Id, Label, Node, Span, Way, leaf }
import ./grammar { Grammar, Place, Symbol }
import ./lookahead { Lookahead }
import ./meaning { Derivation, Goal, Input, Trees, Unbounded }
import ./usage

// Which trees a forest is built to hold.
pub spec type Scope =
  | whole([Str], Lookahead)  // The start name's, over all of these tokens.
  | every_span([Str])
  | every_length(Size)  // The start name's, for any input of up to this many tokens.

pub spec data Subject { grammar: Grammar, scope: Scope }

// A node without its ways.
pub data Head { label: Label, span: Span }

pub spec fn heads_of(trees: Forest) -> [Head] {
  trees.nodes.map(node => Head { label: node.label, span: node.span })
}

// The forest has only ways that the grammar allows, and has each one that's needed exactly once.
pub spec fn Subject.is_held_by(self, trees: Forest) -> Bool {
  opaque

  trees.has_no_repeats()
    and (if @scope is :whole(_, sets) { sets.is_settled(@grammar) } else { true })
    and every entry: Entry {
      if trees.added.has(entry) {
        @allows(heads_of(trees), entry)
      } else {
        not (@allows(heads_of(trees), entry) and @needs(heads_of(trees), entry))
      }
    }
}

// The way follows the table at the top of forest.stet, and its parts' spans make up its node's.
pub spec fn Subject.allows(self, heads: [Head], entry: Entry) -> Bool {
  Entry { label, span, way } = entry
  left = heads.get(way.left) else return false
  right = heads.get(way.right) else return false
  if label is :prefix(started, 0) {
    return started < @grammar.rules.size
      and @keeps(started)
      and way == Way { left: leaf, right: leaf }
      and span == @span_of(span.to, span.to)
  }

  :prefix(rule, matched) = left.label else return false
  if rule >= @grammar.rules.size or span.from != left.span.from or span.from > left.span.to {
    return false
  }

  is_next = label is :prefix(same, more) and same == rule and more == matched + 1
  match @next_symbol(left.label) {
    none =>
      label == :name(@grammar.rules[rule].name) and way.right == leaf and span.to == left.span.to
    some(:token(token)) => is_next
      and way.right == leaf
      and span.to == left.span.to + 1
      and @input().takes(left.span.to, token)
    some(:name(name)) => is_next
      and right.label == :name(name)
      and left.span.to <= span.to
      and right.span == @span_of(left.span.to, span.to)
  }
}

// A parse of the whole input can do without the rules that nothing waits for, and whatever the next
// token rules out.
pub spec fn Subject.needs(self, heads: [Head], entry: Entry) -> Bool {
  at = entry.span.to
  at <= @size() and match entry.label {
    :name(name) => @lets_end(name, at)
    :prefix(rule, 0) => rule < @grammar.rules.size
      and @lets_start(rule, at)
      and @awaits(heads, @grammar.rules[rule].name, at)
    else => true
  }
}

pub spec fn Subject.awaits(self, heads: [Head], name: Size, at: Size) -> Bool {
  @scope is not :whole(_, _) or (name == @grammar.start and at == 0) or any head in heads {
    head.span.to == at and @next_symbol(head.label) == :name(name)
  }
}

// The start name's trees can do without the rules that no valid input uses.
pub spec fn Subject.keeps(self, rule: Size) -> Bool {
  @scope is :every_span(_) or usage.is_used(@grammar, rule)
}

spec fn Subject.keeps_all(self, rules: [Size]) -> Bool {
  @scope is :every_span(_) or usage.are_used(@grammar, rules)
}

pub spec fn Subject.lets_start(self, rule: Size, at: Size) -> Bool {
  @keeps(rule)
    and if @scope is :whole(tokens, sets) { sets.lets_start(rule, tokens, at) } else { true }
}

pub spec fn Subject.lets_end(self, name: Size, at: Size) -> Bool {
  if @scope is :whole(tokens, sets) { sets.lets_end(name, tokens, at) } else { true }
}

pub spec fn Subject.next_symbol(self, label: Label) -> Symbol? {
  :prefix(rule, matched) = label else return none
  (try @grammar.rules.get(rule)).symbols.get(matched)
}

pub spec fn Subject.input(self) -> Input {
  match @scope {
    :whole(tokens, _) | :every_span(tokens) => :sample(tokens)
    :every_length(_) => :anything
  }
}

pub spec fn Subject.size(self) -> Int {
  match @scope {
    :whole(tokens, _) | :every_span(tokens) => tokens.size
    :every_length(longest) => longest
  }
}

// Returns the span of the nodes that stand for this part of the input.
pub spec fn Subject.span_of(self, from: Size, to: Size) -> Span {
  if @scope is :every_length(_) and from <= to {
    Span { from: 0, to: to - from }
  } else {
    Span { from, to }
  }
}

pub spec fn Subject.stands_for(
  self,
  trees: Forest,
  id: Id,
  label: Label,
  from: Size,
  to: Size,
) -> Bool {
  id < trees.nodes.size
    and from <= to
    and trees.nodes[id].label == label
    and trees.nodes[id].span == @span_of(from, to)
}

pub spec fn Subject.includes(self, goal: Goal) -> Bool {
  goal.grammar == @grammar
    and goal.input == @input()
    and goal.from <= goal.to <= @size()
    and (@scope is :every_span(_) or (goal.name == @grammar.start and goal.from == 0))
    and (@scope is not :whole(_, _) or goal.to == @size())
}

pub spec fn Subject.is_node_of(self, trees: Forest, id: Id, goal: Goal) -> Bool {
  @stands_for(trees, id, :name(goal.name), goal.from, goal.to)
}

// While a forest is built, `seen` has its first nodes, and the others end at `position`.
pub spec fn is_visited(trees: Forest, seen: [Head], position: Size) -> Bool {
  trees.has_no_repeats() and seen.size <= trees.nodes.size and every id, node in trees.nodes {
    node.span.from <= node.span.to <= position
      and if id < seen.size {
        seen[id] == Head { label: node.label, span: node.span }
      } else {
        node.span.to == position
      }
  }
}

// Apart from the starts of rules, `added` has just the ways that are made of the first `count`
// nodes and end by `position`.
pub spec fn Subject.has_joins(
  self,
  added: SpecSet<Entry>,
  seen: [Head],
  count: Int,
  position: Size,
) -> Bool {
  every entry: Entry {
    is_due = entry.way.left < count
      and entry.way.right < count
      and entry.span.to <= position
      and @allows(seen, entry)
      and if entry.label is :name(name) { @lets_end(name, entry.span.to) } else { true }
    entry.label is :prefix(_, 0) or added.has(entry) == is_due
  }
}
