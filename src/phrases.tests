import ./model { Shape, ordered_inputs, random_grammar }
import ./notation

fn first_input(grammar: Grammar) -> Text {
  book = Phrasebook(Facts(grammar))
  book.spell(book.of([:name(grammar.start)])).join(" ")
}

test "length comes first, and then where tokens first appear, even in an unused rule" {
  expect first_input(notation.read(`s -> "z" "z" "z" | "m" "a" | "m" "z"`)) == "m z"
  expect first_input(notation.read(`s -> t  unused -> "b"  t -> "a" | "b"`)) == "b"
}

test "a huge phrase isn't built for an unused name, or on the way to a short one" {
  levels = List.filled_by(80, at => "n{at} -> n{at + 1} n{at + 1}").reversed()
  expect first_input(notation.read(`s -> "a"  n80 -> "a" ` + levels.join(" "))) == "a"

  with_exits = levels.map(level => level + " | late").join(" ")
  expect first_input(notation.read(`s -> n0  n80 -> "a" ` + with_exits + ` late -> "b" "b"`))
    == "b b"
}

test "the start name's first phrase is the first input that the model parses" {
  grammar = random_grammar(each(Shape.all), each(0..200))
  if not model.can_begin(grammar, grammar.start, []) { return }
  text = first_input(grammar)
  found = text.words().list()
  expect ordered_inputs(grammar, found.size)
      .first_where(input => model.count_parses(grammar, input) != "0")
    == found
}
