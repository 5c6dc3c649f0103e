import ./facts { Facts }
import ./model { Model, Shape, inputs_up_to, random_grammar }

test "every span's count, and the shortest ambiguous one, agree with the model" {
  grammar = random_grammar(each(Shape.all), each(0..200))
  for tokens in inputs_up_to(4) {
    slow = Model(grammar, tokens)
    var expected = List<(Size, Size, Size, Text)>()
    for length in 0..=tokens.size {
      for from in 0..=tokens.size - length {
        for name in 0..grammar.names.size {
          count = slow.count((name, from, from + length))
          if count != "0" { expected.push((name, from, from + length, count)) }
        }
      }
    }

    found = count_all(Plan(Facts(grammar)), tokens)
    expect found.rows.map(row => (row.name, row.span.from, row.span.to, "{row.count}")) == expected
    expect (found.shortest is none) == expected.all(row => row.3 == "1")
    expect found.shortest.map(shown => (shown.name, shown.span.from, shown.span.to))
      == slow.shortest_ambiguity(expected.map(row => (row.0, row.1, row.2)))
  }
}
