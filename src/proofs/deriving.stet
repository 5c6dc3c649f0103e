// What a builder keeps true, so that it ends with a faithful forest.
part of lengths

spec fn subject_of(grammar: Grammar, max_length: Size) -> Subject {
  Subject { grammar, scope: :every_length(max_length) }
}

// The builder has done all that its first `count` nodes call for, and nothing else.
spec fn Builder.is_up_to(self, count: Int) -> Bool {
  subject = subject_of(@grammar, @agenda.position)
  has_starts(@grammar, @agenda.forest.added, @grammar.rules.size)
    and subject.has_joins(@agenda.forest.added, @agenda.seen, count, @agenda.position)
    and lists_waiting(subject, @waiting, @agenda.seen, count)
    and lists_scanned(subject, @agenda.scanned, @agenda.seen, count, @agenda.position)
    and lists_names(@names, @agenda.seen, count)
}

spec fn Builder.is_caught_up(self) -> Bool { @agenda.is_done() and @is_up_to(@agenda.visited) }

spec fn Builder.is_visiting(self, id: Id, label: Label) -> Bool {
  @agenda.seen.size == id + 1
    and @agenda.seen[id] == head_of(label, @agenda.position)
    and @is_up_to(id)
}

// Partway into a new length, it has the ways that end in a token or one of these names.
spec fn Builder.has_joined_names(self, done: [Size]) -> Bool {
  subject = subject_of(@grammar, @agenda.position)
  has_joins = every entry: Entry {
    is_later = entry.span.to == @agenda.position
      and @agenda.seen.get(entry.way.right)?.label is some(:name(name))
      and not done.has(name)
    is_due =
      entry.span.to <= @agenda.position and subject.allows(@agenda.seen, entry) and not is_later
    entry.label is :prefix(_, 0) or @agenda.forest.added.has(entry) == is_due
  }

  has_joins
    and has_starts(@grammar, @agenda.forest.added, @grammar.rules.size)
    and lists_waiting(subject, @waiting, @agenda.seen, @agenda.seen.size)
    and lists_names(@names, @agenda.seen, @agenda.seen.size)
    and @agenda.scanned.size == 0
    and every head in @agenda.seen { head.span.to < @agenda.position }
}

spec fn head_of(label: Label, length: Size) -> Head {
  Head { label, span: Span { from: 0, to: length } }
}

// Just the used ones among the first `count` rules have been started.
spec fn has_starts(grammar: Grammar, added: SpecSet<Entry>, count: Int) -> Bool {
  every entry: Entry {
    if entry.label is :prefix(rule, 0) {
      is_start = entry.span == Span { from: 0, to: 0 }
        and entry.way == Way { left: leaf, right: leaf }
      added.has(entry) == (is_start and rule < count and usage.is_used(grammar, rule))
    }
  }
}

spec fn has_only_starts(added: SpecSet<Entry>) -> Bool {
  every entry: Entry { entry.label is :prefix(_, 0) or not added.has(entry) }
}

spec fn lists_waiting(subject: Subject, waiting: [List<Waiter>], seen: [Head], count: Int) -> Bool {
  has_only_those = every name, waiters in waiting {
    every at, waiter in waiters {
      waiter.item.from == 0
        and waiter.item.is_seen(seen, count, waiter.length)
        and subject.next_symbol(seen[waiter.item.id].label) is some(:name(needed))
        and needed == name
        and every earlier in 0..at {
          waiters[earlier].item.id < waiter.item.id and waiters[earlier].length <= waiter.length
        }
    }
  }

  has_only_those and every id, head in seen {
    if id < count and subject.next_symbol(head.label) is some(:name(name)) {
      name < waiting.size and any waiter in waiting[name] { waiter.item.id == id }
    }
  }
}

spec fn lists_nodes(by_length: Map<Size, Id>, name: Size, seen: [Head], count: Int) -> Bool {
  has_only_those = every length, id in by_length {
    id < count and seen.get(id) == head_of(:name(name), length)
  }

  has_only_those and every id, head in seen {
    if id < count and head.label == :name(name) {
      by_length.get(head.span.to) is some(found) and found == id
    }
  }
}

spec fn lists_names(names: [Map<Size, Id>], seen: [Head], count: Int) -> Bool {
  have_room = every id, head in seen {
    if id < count and head.label is :name(name) { name < names.size }
  }

  have_room and every name: Size {
    name >= names.size or lists_nodes(names[name], name, seen, count)
  }
}

spec fn has_filled(
  before: SpecSet<Entry>,
  added: SpecSet<Entry>,
  waiters: [Waiter],
  by_length: Map<Size, Id>,
  length: Size,
) -> Bool {
  every entry: Entry {
    is_new = any waiter in waiters {
      by_length.get(length - waiter.length) is some(last)
        and waiter.item.leads_to(entry, last, length)
    }

    added.has(entry) == (before.has(entry) or is_new)
  }
}

proof fn Builder.is_finished(self) {
  spec subject = subject_of(@grammar, @agenda.position)

  require @is_caught_up()

  claim faithful.heads_of(@agenda.forest) == @agenda.seen, subject.is_held_by(@agenda.forest)
}
