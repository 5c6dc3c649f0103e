// What the search for a parser's progress keeps true.
part of chart

spec fn Parser.is_done(self) -> Bool {
  not @keeps_dead_ends
    and @position <= @tokens.size
    and @seen == faithful.heads_of(@forest)
    and @subject().is_held_by(@forest)
    and lists_waiting(@subject(), @waiting, @seen, @seen.size)
}

// If the item's rule can be finished, its name can match the tokens up to `end`, and perhaps more.
spec fn Parser.gets_to(self, item: Item, end: Size) -> Bool {
  if @subject().can_finish(item.rule) {
    name = @plan.grammar.rules[item.rule].name
    Input.beginning(@tokens, end).reaches(@plan.grammar, [:name(name)], item.from, end)
  } else {
    true
  }
}

spec fn Parser.has_tried(self, tried: Set<(Size, Size)>, rule: Size, from: Size) -> Bool {
  not @subject().can_finish(rule) or tried.has((from, @plan.grammar.rules[rule].name))
}

// What's been tried only leads to more of the same, or to a pending item.
spec fn Parser.leads_nowhere(self, tried: Set<(Size, Size)>, pending: [Item]) -> Bool {
  not tried.has((0, @plan.grammar.start)) and every key: (Size, Size) {
    if tried.has(key) {
      every item in items_at(@waiting, key) {
        @has_tried(tried, item.rule, item.from) or pending.has(item)
      }
    }
  }
}

// The items from this node on have all been tried.
spec fn Parser.has_tried_from(self, tried: Set<(Size, Size)>, first: Int) -> Bool {
  every id, head in @seen {
    if id >= first and head.label is :prefix(rule, _) { @has_tried(tried, rule, head.span.from) }
  }
}

proof fn Parser.waiting_items_get_to(self, key: (Size, Size), end: Size) {
  require @is_done(),
    Input.beginning(@tokens, end).reaches(@plan.grammar, [:name(key.1)], key.0, end),
    key.0 <= end
  claim every item in items_at(@waiting, key) { @gets_to(item, end) and item.from <= end } by {
    @subject().item_gets_to(@forest, @tokens, item.id, end)
  }
}

// No valid input goes past `at`, if every item that does has led nowhere.
proof fn Parser.is_stuck_at(self, tried: Set<(Size, Size)>, first: Int, at: Size) {
  require @is_done(), @leads_nowhere(tried, []), @has_tried_from(tried, first)
  require every id, head in @seen { id >= first or head.span.to <= at }
  claim at >= @tokens.size or not meaning.can_begin(@plan.grammar, @tokens, at + 1)

  if at < @tokens.size {
    search = faithful.Search { tokens: @tokens, end: at + 1, tried }
    @subject().misses_no_beginning(@forest, search)
  }
}
