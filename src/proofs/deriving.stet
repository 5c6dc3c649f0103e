// What a builder keeps true, so that it ends with a faithful forest.
part of lengths

spec fn subject_of(grammar: Grammar, max_length: Size) -> Subject {
  Subject { grammar, scope: :every_length(max_length) }
}

// The builder has done all that its first `count` nodes call for, and nothing else.
spec fn Builder.is_up_to(self, count: Int) -> Bool {
  subject = subject_of(@grammar, @length)
  has_starts(@grammar, @forest.added, @grammar.rules.size)
    and subject.has_joins(@forest.added, @seen, count, @length)
    and lists_waiting(subject, @waiting, @seen, count)
    and lists_scanned(subject, @scanned, @seen, count, @length)
    and lists_names(@names, @seen, count)
}

spec fn Builder.is_caught_up(self) -> Bool {
  @visited == @forest.nodes.size and @is_up_to(@visited)
}

spec fn Builder.is_visiting(self, id: Id, label: Label) -> Bool {
  @seen.size == id + 1 and @seen[id] == head_of(label, @length) and @is_up_to(id)
}

// Partway into a new length, it has the ways that end in a token or one of these names.
spec fn Builder.has_joined_names(self, done: [Size]) -> Bool {
  subject = subject_of(@grammar, @length)
  has_joins = every entry: Entry {
    is_later = entry.span.to == @length
      and @seen.get(entry.way.right)?.label is some(:name(name))
      and not done.has(name)
    is_due = entry.span.to <= @length and subject.allows(@seen, entry) and not is_later
    entry.label is :prefix(_, 0) or @forest.added.has(entry) == is_due
  }

  has_joins
    and has_starts(@grammar, @forest.added, @grammar.rules.size)
    and lists_waiting(subject, @waiting, @seen, @seen.size)
    and lists_names(@names, @seen, @seen.size)
    and @scanned.size == 0
    and every head in @seen { head.span.to < @length }
}

spec fn head_of(label: Label, length: Size) -> Head {
  Head { label, span: Span { from: 0, to: length } }
}

// Just the used ones among the first `count` rules have been started.
spec fn has_starts(grammar: Grammar, added: SpecSet<Entry>, count: Int) -> Bool {
  every entry: Entry {
    if entry.label is :prefix(rule, 0) {
      is_start = entry.span == Span { from: 0, to: 0 }
        and entry.way == Way { left: leaf, right: leaf }
      added.has(entry) == (is_start and rule < count and usage.is_used(grammar, rule))
    }
  }
}

spec fn has_only_starts(added: SpecSet<Entry>) -> Bool {
  every entry: Entry { entry.label is :prefix(_, 0) or not added.has(entry) }
}

spec fn Item.is_seen(self, seen: [Head], count: Int) -> Bool {
  @id < count and seen.get(@id) == head_of(:prefix(@rule, @matched), @length)
}

spec fn lists_waiting(subject: Subject, waiting: [List<Item>], seen: [Head], count: Int) -> Bool {
  has_only_those = every name, items in waiting {
    every at, item in items {
      item.is_seen(seen, count)
        and subject.next_symbol(seen[item.id].label) is some(:name(needed))
        and needed == name
        and every earlier in 0..at {
          items[earlier].id < item.id and items[earlier].length <= item.length
        }
    }
  }

  has_only_those and every id, head in seen {
    if id < count and subject.next_symbol(head.label) is some(:name(name)) {
      name < waiting.size and any item in waiting[name] { item.id == id }
    }
  }
}

spec fn takes_token(subject: Subject, head: Head, length: Size) -> Bool {
  head.span.to == length and subject.next_symbol(head.label) is some(:token(_))
}

spec fn lists_scanned(
  subject: Subject,
  scanned: [Item],
  seen: [Head],
  count: Int,
  length: Size,
) -> Bool {
  has_only_those = scanned.all_distinct(item => item.id) and every item in scanned {
    item.is_seen(seen, count) and takes_token(subject, seen[item.id], length)
  }

  has_only_those and every id, head in seen {
    if id < count and takes_token(subject, head, length) {
      any item in scanned { item.id == id }
    }
  }
}

spec fn lists_nodes(by_length: Map<Size, Id>, name: Size, seen: [Head], count: Int) -> Bool {
  has_only_those = every length, id in by_length {
    id < count and seen.get(id) == head_of(:name(name), length)
  }

  has_only_those and every id, head in seen {
    if id < count and head.label == :name(name) {
      by_length.get(head.span.to) is some(found) and found == id
    }
  }
}

spec fn lists_names(names: [Map<Size, Id>], seen: [Head], count: Int) -> Bool {
  have_room = every id, head in seen {
    if id < count and head.label is :name(name) { name < names.size }
  }

  have_room and every name: Size {
    name >= names.size or lists_nodes(names[name], name, seen, count)
  }
}

// The entry extends the item by the node `last`, to this length.
spec fn Item.leads_to(self, entry: Entry, last: Id, length: Size) -> Bool {
  entry.label is :prefix(rule, matched)
    and rule == @rule
    and matched == @matched + 1
    and entry.span == Span { from: 0, to: length }
    and entry.way == Way { left: @id, right: last }
}

spec fn has_advanced(
  before: SpecSet<Entry>,
  added: SpecSet<Entry>,
  items: [Item],
  last: Id,
  length: Size,
) -> Bool {
  every entry: Entry {
    is_new = any item in items { item.leads_to(entry, last, length) }
    added.has(entry) == (before.has(entry) or is_new)
  }
}

spec fn has_filled(
  before: SpecSet<Entry>,
  added: SpecSet<Entry>,
  items: [Item],
  by_length: Map<Size, Id>,
  length: Size,
) -> Bool {
  every entry: Entry {
    is_new = any item in items {
      by_length.get(length - item.length) is some(last) and item.leads_to(entry, last, length)
    }

    added.has(entry) == (before.has(entry) or is_new)
  }
}

proof fn Builder.is_finished(self) {
  spec subject = subject_of(@grammar, @length)

  require @is_caught_up()

  claim faithful.heads_of(@forest) == @seen, subject.is_held_by(@forest)
}
