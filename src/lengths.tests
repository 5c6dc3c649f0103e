import big { Nat }
import ./model { Model, Shape, inputs_of_length, random_grammar }
import ./notation

fn counts_of(rules: Str, max_length: Size) -> Text {
  grammar = notation.read(rules)
  all = derive(grammar, max_length)
  List.filled_by(max_length + 1, length => "{all.count(length)}").join(" ")
}

test "well-known sequences come out" {
  expect counts_of(`s -> "(" s ")" s | %empty`, 10) == "1 0 1 0 2 0 5 0 14 0 42"
  expect counts_of(`s -> "a" s | "b" "b" s | %empty`, 8) == "1 1 2 3 5 8 13 21 34"
  expect counts_of(`s -> s s | "a"`, 101)
    .ends_with(" 896519947090131496687170070074100632420837521538745909320")
}

test "only the lengths that can use a cycle are infinite" {
  expect counts_of(`s -> "a" | "b" t | "c" "c" "c"  t -> t | "a"  unused -> unused | "a"`, 4)
    == "0 1 infinite 1 0"
}

test "a length's count is the total of the model's counts for its inputs" {
  grammar = random_grammar(each(Shape.all), each(0..400))
  all = derive(grammar, 4)
  for length in 0..=4 {
    var total: Nat? = Nat.zero()
    for tokens in inputs_of_length(length) {
      number = Model(grammar, tokens).number((grammar.start, 0, length))
      total = if total is some(before) and number is some(more) { before.add(more) } else { none }
    }

    expect "{all.count(length)}" == (total?.decimal() else "infinite")
    if total is none {
      endless = all.endless_input(length)
      expect endless.size == length
      expect Model(grammar, endless.map(token => token[..])).count((grammar.start, 0, length))
        == "infinite"
    }
  }
}

test "the ranks give each input once for each of its parses" {
  shape = each(Shape.all)
  grammar = random_grammar(shape, each(0..400))
  all = derive(grammar, 4)
  for length in 0..=4 {
    :finite(count) = all.count(length) else continue

    // Some mixed grammars have millions of derivations of four tokens, too many to list.
    if shape == :mixed and count.bit_length() > 10 { continue }
    var drawn = Map<Text, Int>(), expected = Map<Text, Int>()
    for rank in 0..(count.to_u64() else panic("it's small")) {
      drawn.increment(all.input_at(length, Nat.from_u64(rank)).join(" "))
    }

    for tokens in inputs_of_length(length) {
      parses =
        Model(grammar, tokens).count((grammar.start, 0, length)).to_int() else panic("it's finite")
      if parses > 0 { expected[tokens.join(" ")] = parses }
    }

    expect drawn == expected
  }
}
