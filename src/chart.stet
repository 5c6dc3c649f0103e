// Finds every parse of some tokens by Earley's algorithm, which takes any context-free grammar.
part proofs/parsing

import ./agenda { Agenda, Item, has_advanced, lists_scanned }
import ./facts { Facts }
import ./faithful { Head, Subject }
import ./forest { Entry, Forest, Id, Label, Span, Way, leaf }
import ./lookahead { Lookahead }
import ./meaning
import ./usage

pub data Chart {
  forest: Forest,
  root: Id?,       // The start name over all the tokens, if they have a parse.
  progress: Size,  // How many of the tokens begin an input with a parse, or 0 if no input has one.
}

// What parsing needs besides the facts. It's worked out once, and used for every input.
pub type Plan {
  pub readonly facts: read Facts,
  pub readonly tokens: Set<Text>,  // Those of every rule, even an unused one.
  lookahead: Lookahead,
}
  claim @lookahead.is_settled(@facts.grammar), @lookahead.lists_rules(@facts.grammar)

pub fn Plan.new(facts: Facts) -> Plan {
  tokens = facts.grammar.tokens()
  lookahead = Lookahead(facts, tokens)
  Plan { facts, tokens, lookahead }
}

pub spec fn Plan.whole(self, tokens: [Str]) -> Subject {
  Subject { grammar: @facts.grammar, scope: :whole(tokens, @lookahead) }
}

pub spec fn Plan.every_span(self, tokens: [Str]) -> Subject {
  Subject { grammar: @facts.grammar, scope: :every_span(tokens) }
}

// The forest has every node that a parse of all the tokens uses, but may lack others.
pub fn parse(plan: Plan, tokens: [Str]) -> Chart {
  spec subject = plan.whole(tokens)
  spec goal = meaning.parses_of(plan.facts.grammar, tokens)
  claim subject.is_held_by(result.forest)
  claim usage.has_only_used_rules(plan.facts.grammar, result.forest)
  claim if result.root is some(root) {
    subject.is_node_of(result.forest, root, goal)
  } else {
    every id: Id { not subject.is_node_of(result.forest, id, goal) }
  }

  claim meaning.is_progress(plan.facts.grammar, tokens, result.progress)

  start = plan.facts.grammar.start
  var parser = Parser.new(plan, tokens, :whole)
  parser.predict(start)
  loop {
    invariant parser.agenda.position <= tokens.size

    parser.visit_new_nodes()
    if parser.agenda.scanned.is_empty() { break }
    parser.next_position()
  }

  proof parser.is_finished()
  trees = parser.agenda.into_forest()
  proof subject.holds_only_used_rules(trees)
  whole = Span { from: 0, to: tokens.size }
  root = trees.nodes.find_last_where(node => node.label == :name(start) and node.span == whole)

  // Only used rules are started, and only where they're needed, so any node begins a valid input.
  progress = trees.nodes[trees.nodes.size - 1].span.to
  proof subject.last_node_is_progress(trees, tokens)
  Chart { root: root.map(at => Id(at)), progress, forest: trees }
}

// Returns a forest with a node for each name over each span that it matches.
pub fn parse_every_span(plan: Plan, tokens: [Str]) -> Forest {
  claim plan.every_span(tokens).is_held_by(result)
  claim every node in result.nodes { node.span.from <= node.span.to <= tokens.size }

  var parser = Parser.new(plan, tokens, :every_span)
  loop {
    invariant parser.is_up_to(parser.agenda.visited),
      parser.has_started_before(parser.agenda.position, 0)

    for name in 0..plan.facts.grammar.names.size {
      invariant parser.is_up_to(parser.agenda.visited),
        parser.has_started_before(parser.agenda.position, name)

      parser.predict(name)
    }

    parser.visit_new_nodes()
    if parser.agenda.position == tokens.size { break }
    parser.next_position()
  }

  proof parser.is_finished()
  parser.agenda.into_forest()
}

// What the parser is looking for.
type Mode =
  // The parses of all the tokens. It leaves out unused rules, and what the next token rules out.
  | whole
  // Every name's trees over every span, for spans. It leaves out nothing, not even unused rules.
  | every_span

// agenda.stet says how this differs from the builder in lengths.stet.
type Parser {
  plan: read Plan,
  tokens: [Str],
  mode: Mode,
  next_code: Size?,  // The lookahead's code for what's at this position.
  agenda: Agenda = Agenda(),

  // By position and name, the items that need that name next. A name has an entry once its rules
  // have been started there.
  waiting: Map<(Size, Size), List<Item>> = Map(),

  // By name, its node over no tokens at this position, if it has an empty tree.
  empty_names: Map<Size, Id> = Map(),
}
  claim @next_code == @plan.lookahead.code_at(@tokens, @agenda.position)
  claim @mode == :every_span or faithful.starts_only_awaited(@plan.facts.grammar, @agenda.forest)

fn Parser.new(plan: Plan, tokens: [Str], mode: Mode) -> Parser {
  Parser { plan, tokens, mode, next_code: plan.lookahead.code(tokens.first()) }
}

// An item and a name are joined when the later of the two is visited, so no way is added twice.
fn Parser.visit_new_nodes(edit self) {
  proved require @is_up_to(@agenda.visited)
  claim @is_up_to(@agenda.visited), @agenda.is_done(), keeps_starts(old @waiting, @waiting)

  while not @agenda.is_done() {
    invariant @is_up_to(@agenda.visited), keeps_starts(old @waiting, @waiting)

    id = @agenda.visit_next()
    from = @agenda.forest.nodes[id].span.from
    match @agenda.forest.nodes[id].label {
      :leaf => {}
      :name(name) => @visit_name(id, name, from)
      :prefix(rule, matched) => @visit_item(Item { id, rule, matched, from })
    }
  }
}

fn Parser.visit_name(edit self, id: Id, name: Size, from: Size) {
  proved require @is_visiting(id, :name(name), from)
  claim @is_up_to(@agenda.visited)

  if from == @agenda.position { @empty_names[name] = id }
  for at in 0..@waiting[(from, name)].size {
    invariant has_advanced(
      old @agenda.forest.added,
      @agenda.forest.added,
      @waiting[(from, name)][..at],
      id,
      @agenda.position,
    )

    @agenda.advance(@waiting[(from, name)][at], id)
  }
}

fn Parser.visit_item(edit self, item: Item) {
  proved require @is_visiting(item.id, :prefix(item.rule, item.matched), item.from)
  claim @is_up_to(@agenda.visited), keeps_starts(old @waiting, @waiting)

  rule = @plan.facts.grammar.rules[item.rule]
  match rule.symbols.get(item.matched) {
    none => if @mode == :every_span or @plan.lookahead.can_follow(rule.name, @next_code) {
      @agenda.add(:name(rule.name), item.from, Way { left: item.id, right: leaf })
    }
    some(:token(token)) => if @tokens.get(@agenda.position) == token { @agenda.scan(item) }
    some(:name(name)) => {
      @predict(name)
      @waiting[(@agenda.position, name)].push(item)
      if @empty_names.get(name) is some(empty) { @agenda.advance(item, empty) }
    }
  }
}

// Starts the name's rules at this position, unless that's been done.
fn Parser.predict(edit self, name: Size) {
  proved require has_starts(@subject(), @agenda.forest.added, @waiting)
  proved require @mode == :every_span
    or faithful.is_awaited(
      @plan.facts.grammar, @agenda.forest, @agenda.forest.nodes.size, name, @agenda.position,
    )
  claim has_starts(@subject(), @agenda.forest.added, @waiting),
    has_same_joins(old @agenda.forest.added, @agenda.forest.added)
  claim @waiting.has((@agenda.position, name)), keeps_starts(old @waiting, @waiting)
  claim every key: (Size, Size) { items_at(@waiting, key) == items_at(old @waiting, key) }

  if @waiting.has((@agenda.position, name)) { return }
  @waiting[(@agenda.position, name)] = []
  rules = if @mode == :every_span {
    copy @plan.facts.rules_by_name[name]
  } else {
    @plan.lookahead.rules_to_start(proof_only(@plan.facts.grammar), name, @next_code)
  }

  for done, rule in rules {
    invariant has_started(
      @subject(),
      old @agenda.forest.added,
      @agenda.forest.added,
      rules[..done],
      @agenda.position,
    )

    @agenda.add(:prefix(rule, 0), @agenda.position, Way { left: leaf, right: leaf })
  }
}

fn Parser.next_position(edit self) {
  proved require @is_up_to(@agenda.visited), @agenda.is_done()
  claim @is_up_to(@agenda.visited), @agenda.position == old @agenda.position + 1

  // The lookup comes first for speed. With a long word list it misses the cache, as did the match
  // of the token before, and the processor can only overlap those waits if little lies between.
  @next_code = @plan.lookahead.code(@tokens.get(@agenda.position + 1))
  @agenda.next_position()
  @empty_names.clear()
}
