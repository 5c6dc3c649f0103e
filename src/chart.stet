// Finds every parse of some tokens by Earley's algorithm, which takes any context-free grammar.
part proofs/parsing

import ./facts { Facts }
import ./faithful { Head, Subject }
import ./forest { Entry, Forest, Id, Label, Span, Way, leaf }
import ./lookahead { Lookahead }
import ./meaning
import ./usage

pub data Chart {
  forest: Forest,
  root: Id?,       // The start name over all the tokens, if they have a parse.
  progress: Size,  // How many of the tokens begin an input with a parse, or 0 if no input has one.
}

// What parsing needs besides the facts. It's worked out once, and used for every input.
pub type Plan {
  pub readonly facts: read Facts,
  pub readonly tokens: Set<Text>,  // Those of every rule, even an unused one.
  lookahead: Lookahead,
}
  claim @lookahead.is_settled(@facts.grammar), @lookahead.lists_rules(@facts.grammar)

pub fn Plan.new(facts: Facts) -> Plan {
  tokens = facts.grammar.tokens()
  lookahead = Lookahead(facts, tokens)
  Plan { facts, tokens, lookahead }
}

pub spec fn Plan.whole(self, tokens: [Str]) -> Subject {
  Subject { grammar: @facts.grammar, scope: :whole(tokens, @lookahead) }
}

pub spec fn Plan.every_span(self, tokens: [Str]) -> Subject {
  Subject { grammar: @facts.grammar, scope: :every_span(tokens) }
}

// The forest has every node that a parse of all the tokens uses, but may lack others.
pub fn parse(plan: Plan, tokens: [Str]) -> Chart {
  spec subject = plan.whole(tokens)
  spec goal = meaning.parses_of(plan.facts.grammar, tokens)
  claim subject.is_held_by(result.forest)
  claim usage.has_only_used_rules(plan.facts.grammar, result.forest)
  claim if result.root is some(root) {
    subject.is_node_of(result.forest, root, goal)
  } else {
    every id: Id { not subject.is_node_of(result.forest, id, goal) }
  }

  claim meaning.is_progress(plan.facts.grammar, tokens, result.progress)

  start = plan.facts.grammar.start
  var parser = Parser.new(plan, tokens, :whole)
  parser.predict(start)
  loop {
    invariant parser.position <= tokens.size

    parser.visit_new_nodes()
    if parser.scanned.is_empty() { break }
    parser.next_position()
  }

  proof parser.is_finished()
  proof subject.holds_only_used_rules(parser.forest)
  whole = Span { from: 0, to: tokens.size }
  root =
    parser.forest.nodes.find_last_where(node => node.label == :name(start) and node.span == whole)

  // Only used rules are started, and only where they're needed, so any node begins a valid input.
  progress = parser.forest.nodes[parser.forest.nodes.size - 1].span.to
  proof subject.last_node_is_progress(parser.forest, tokens)
  Chart { root: root.map(at => Id(at)), progress, forest: take parser.forest }
}

// Returns a forest with a node for each name over each span that it matches.
pub fn parse_every_span(plan: Plan, tokens: [Str]) -> Forest {
  claim plan.every_span(tokens).is_held_by(result)
  claim every node in result.nodes { node.span.from <= node.span.to <= tokens.size }

  var parser = Parser.new(plan, tokens, :every_span)
  loop {
    invariant parser.is_up_to(parser.visited), parser.has_started_before(parser.position, 0)

    for name in 0..plan.facts.grammar.names.size {
      invariant parser.is_up_to(parser.visited), parser.has_started_before(parser.position, name)

      parser.predict(name)
    }

    parser.visit_new_nodes()
    if parser.position == tokens.size { break }
    parser.next_position()
  }

  proof parser.is_finished()
  take parser.forest
}

// What the parser is looking for.
type Mode =
  // The parses of all the tokens. It leaves out unused rules, and what the next token rules out.
  | whole
  // Every name's trees over every span, for spans. It leaves out nothing, not even unused rules.
  | every_span

// A node that covers the first `matched` symbols of a rule, starting at `from`.
type Item { id: Id, rule: Size, matched: Size, from: Size }

type Parser {
  plan: read Plan,
  tokens: [Str],
  mode: Mode,
  next_code: Size?,  // The lookahead's code for what's at this position.
  forest: Forest = Forest.new(),
  position: Size = 0,
  visited: Size = 0,  // How many of the forest's nodes have been visited.
  seen: ProofOnly<List<Head>> = proof_only([]),  // Their labels and spans.

  // By position and name, the items that need that name next. A name has an entry once its rules
  // have been started there.
  waiting: Map<(Size, Size), List<Item>> = Map(),

  // By name, its node over no tokens at this position, if it has an empty tree.
  empty_names: Map<Size, Id> = Map(),

  // The items that need the token at this position next.
  scanned: List<Item> = [],
}
  claim @next_code == @plan.lookahead.code_at(@tokens, @position)
  claim @visited == @seen.size, faithful.is_visited(@forest, @seen, @position)
  claim @mode == :every_span or faithful.starts_only_awaited(@plan.facts.grammar, @forest)

fn Parser.new(plan: Plan, tokens: [Str], mode: Mode) -> Parser {
  Parser { plan, tokens, mode, next_code: plan.lookahead.code(tokens.first()) }
}

// An item and a name are joined when the later of the two is visited, so no way is added twice.
fn Parser.visit_new_nodes(edit self) {
  proved require @is_up_to(@visited)
  claim @is_up_to(@visited), @visited == @forest.nodes.size, keeps_starts(old @waiting, @waiting)

  while @visited < @forest.nodes.size {
    invariant @is_up_to(@visited), keeps_starts(old @waiting, @waiting)

    id = Id(@visited)
    from = @forest.nodes[id].span.from
    @visited += 1
    @seen = proof_only(@seen + [faithful.heads_of(@forest)[id]])
    match @forest.nodes[id].label {
      :leaf => {}
      :name(name) => @visit_name(id, name, from)
      :prefix(rule, matched) => @visit_item(Item { id, rule, matched, from })
    }
  }
}

fn Parser.visit_name(edit self, id: Id, name: Size, from: Size) {
  proved require @is_visiting(id, :name(name), from)
  claim @is_up_to(@visited)

  if from == @position { @empty_names[name] = id }
  for at in 0..@waiting[(from, name)].size {
    invariant has_advanced(
      old @forest.added,
      @forest.added,
      @waiting[(from, name)][..at],
      id,
      @position,
    )

    @advance(@waiting[(from, name)][at], id)
  }
}

fn Parser.visit_item(edit self, item: Item) {
  proved require @is_visiting(item.id, :prefix(item.rule, item.matched), item.from)
  claim @is_up_to(@visited), keeps_starts(old @waiting, @waiting)

  rule = @plan.facts.grammar.rules[item.rule]
  match rule.symbols.get(item.matched) {
    none => if @mode == :every_span or @plan.lookahead.can_follow(rule.name, @next_code) {
      span = Span { from: item.from, to: @position }
      @forest.add(:name(rule.name), span, Way { left: item.id, right: leaf })
    }
    some(:token(token)) => if @tokens.get(@position) == token { @scanned.push(item) }
    some(:name(name)) => {
      @predict(name)
      @waiting[(@position, name)].push(item)
      if @empty_names.get(name) is some(empty) { @advance(item, empty) }
    }
  }
}

// Starts the name's rules at this position, unless that's been done.
fn Parser.predict(edit self, name: Size) {
  proved require has_starts(@subject(), @forest.added, @waiting)
  proved require @mode == :every_span
    or faithful.is_awaited(@plan.facts.grammar, @forest, @forest.nodes.size, name, @position)
  claim has_starts(@subject(), @forest.added, @waiting),
    has_same_joins(old @forest.added, @forest.added)
  claim @waiting.has((@position, name)), keeps_starts(old @waiting, @waiting)
  claim every key: (Size, Size) { items_at(@waiting, key) == items_at(old @waiting, key) }

  if @waiting.has((@position, name)) { return }
  @waiting[(@position, name)] = []
  span = Span { from: @position, to: @position }
  rules = if @mode == :every_span {
    copy @plan.facts.rules_by_name[name]
  } else {
    @plan.lookahead.rules_to_start(proof_only(@plan.facts.grammar), name, @next_code)
  }

  for done, rule in rules {
    invariant has_started(@subject(), old @forest.added, @forest.added, rules[..done], @position)

    @forest.add(:prefix(rule, 0), span, Way { left: leaf, right: leaf })
  }
}

// Extends the item by its next symbol, which ends at this position and has the node `last`.
fn Parser.advance(edit self, item: Item, last: Id) {
  proved require item.from <= @position
  proved require every entry: Entry {
    not (@forest.added.has(entry) and item.leads_to(entry, last, @position))
  }

  claim every entry: Entry {
    @forest.added.has(entry)
      == ((old @forest.added).has(entry) or item.leads_to(entry, last, @position))
  }

  span = Span { from: item.from, to: @position }
  @forest.add(:prefix(item.rule, item.matched + 1), span, Way { left: item.id, right: last })
}

fn Parser.next_position(edit self) {
  proved require @is_up_to(@visited), @visited == @forest.nodes.size
  claim @is_up_to(@visited), @position == old @position + 1

  @position += 1
  @next_code = @plan.lookahead.code(@tokens.get(@position))
  @empty_names.clear()
  for done, item in replace(edit @scanned, []) {
    invariant has_advanced(
      old @forest.added,
      @forest.added,
      (old @scanned)[..done],
      leaf,
      @position,
    )

    @advance(item, leaf)
  }
}
