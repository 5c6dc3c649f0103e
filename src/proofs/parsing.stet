// What a parser keeps true, so that it ends with a faithful forest.
part of chart

type Waiting = Map<(Size, Size), List<Item>>

spec fn Parser.subject(self) -> Subject {
  if @mode == :every_span { @plan.every_span(@tokens) } else { @plan.whole(@tokens) }
}

// The parser has done all that its first `count` nodes call for, and nothing else.
spec fn Parser.is_up_to(self, count: Int) -> Bool {
  has_starts(@subject(), @agenda.forest.added, @waiting)
    and @subject().has_joins(@agenda.forest.added, @agenda.seen, count, @agenda.position)
    and lists_waiting(@subject(), @waiting, @agenda.seen, count)
    and lists_scanned(@subject(), @agenda.scanned, @agenda.seen, count, @agenda.position)
    and lists_empty_names(@empty_names, @agenda.seen, count, @agenda.position)
}

spec fn Parser.is_visiting(self, id: Id, label: Label, from: Size) -> Bool {
  @agenda.seen.size == id + 1
    and @agenda.seen[id] == Head { label, span: Span { from, to: @agenda.position } }
    and @is_up_to(id)
}

spec fn is_start(subject: Subject, entry: Entry, rule: Size, at: Size) -> Bool {
  entry.span == Span { from: at, to: at }
    and entry.way == Way { left: leaf, right: leaf }
    and subject.lets_start(rule, at)
}

spec fn has_starts(subject: Subject, added: SpecSet<Entry>, waiting: Waiting) -> Bool {
  every entry: Entry {
    if entry.label is :prefix(rule, 0) {
      added.has(entry)
        == (rule < subject.grammar.rules.size
          and waiting.has((entry.span.to, subject.grammar.rules[rule].name))
          and is_start(subject, entry, rule, entry.span.to))
    }
  }
}

spec fn items_at(waiting: Waiting, key: (Size, Size)) -> [Item] { waiting.get(key) else [] }

spec fn lists_waiting(subject: Subject, waiting: Waiting, seen: [Head], count: Int) -> Bool {
  has_only_those = every key: (Size, Size) {
    items_at(waiting, key).all_distinct(item => item.id) and every item in items_at(waiting, key) {
      item.is_seen(seen, count, key.0) and subject.next_symbol(seen[item.id].label) == :name(key.1)
    }
  }

  has_only_those and every id, head in seen {
    if id < count and subject.next_symbol(head.label) is some(:name(name)) {
      any item in items_at(waiting, (head.span.to, name)) { item.id == id }
    }
  }
}

spec fn lists_empty_names(
  empty_names: Map<Size, Id>,
  seen: [Head],
  count: Int,
  position: Size,
) -> Bool {
  span = Span { from: position, to: position }
  has_only_those = every name, id in empty_names {
    id < count and seen.get(id) == Head { label: :name(name), span }
  }

  has_only_those and every id, head in seen {
    if id < count and head.span == span and head.label is :name(name) {
      empty_names.get(name) is some(found) and found == id
    }
  }
}

spec fn has_started(
  subject: Subject,
  before: SpecSet<Entry>,
  added: SpecSet<Entry>,
  rules: [Size],
  position: Size,
) -> Bool {
  every entry: Entry {
    is_new = entry.label is :prefix(rule, 0)
      and rules.has(rule)
      and is_start(subject, entry, rule, position)
    added.has(entry) == (before.has(entry) or is_new)
  }
}

spec fn has_same_joins(before: SpecSet<Entry>, added: SpecSet<Entry>) -> Bool {
  every entry: Entry {
    entry.label is :prefix(_, 0) or added.has(entry) == before.has(entry)
  }
}

spec fn keeps_starts(before: Waiting, waiting: Waiting) -> Bool {
  every key: (Size, Size) { waiting.has(key) or not before.has(key) }
}

// Every name has been started at each earlier position, and the first `count` at this one.
spec fn Parser.has_started_before(self, position: Int, count: Int) -> Bool {
  every key: (Size, Size) {
    if key.1 < @plan.facts.grammar.names.size
        and (key.0 < position or (key.0 == position and key.1 < count)) {
      @waiting.has(key)
    }
  }
}

proof fn Parser.is_finished(self) {
  require @is_up_to(@agenda.visited), @agenda.is_done()
  require if @mode == :every_span {
    @agenda.position == @tokens.size and @has_started_before(@agenda.position + 1, 0)
  } else {
    @agenda.scanned.size == 0 and @waiting.has((0, @plan.facts.grammar.start))
  }

  claim @subject().is_held_by(@agenda.forest)

  prove every entry: Entry {
    if @subject().allows(@agenda.seen, entry) and @subject().needs(@agenda.seen, entry) {
      @agenda.forest.added.has(entry)
    }
  }
}
