// What the parser's and the builder's claims both say of their items.
part of agenda

pub spec fn Item.is_seen(self, seen: [Head], count: Int, to: Size) -> Bool {
  @id < count
    and seen.get(@id) == Head { label: :prefix(@rule, @matched), span: Span { from: @from, to } }
}

spec fn takes_token(subject: Subject, head: Head, position: Size) -> Bool {
  head.span.to == position
    and subject.next_symbol(head.label) is some(:token(token))
    and subject.input().takes(position, token)
}

pub spec fn lists_scanned(
  subject: Subject,
  scanned: [Item],
  seen: [Head],
  count: Int,
  position: Size,
) -> Bool {
  has_only_those = scanned.all_distinct(item => item.id) and every item in scanned {
    item.is_seen(seen, count, position) and takes_token(subject, seen[item.id], position)
  }

  has_only_those and every id, head in seen {
    if id < count and takes_token(subject, head, position) {
      any item in scanned { item.id == id }
    }
  }
}

// The entry extends the item by the node `last`, up to `position`.
pub spec fn Item.leads_to(self, entry: Entry, last: Id, position: Size) -> Bool {
  entry.label is :prefix(rule, matched)
    and rule == @rule
    and matched == @matched + 1
    and entry.span == Span { from: @from, to: position }
    and entry.way == Way { left: @id, right: last }
}

pub spec fn has_advanced(
  before: SpecSet<Entry>,
  added: SpecSet<Entry>,
  items: [Item],
  last: Id,
  position: Size,
) -> Bool {
  every entry: Entry {
    added.has(entry)
      == (before.has(entry) or any item in items { item.leads_to(entry, last, position) })
  }
}
