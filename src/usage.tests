import ./facts { Facts }
import ./model { Shape, random_grammar }
import ./notation

test "a rule is unused if it can't be finished, or is only reached by one that can't" {
  grammar = notation.read(`s -> "a" | t never  t -> "b"  never -> never  apart -> s`)
  expect Facts(grammar).is_used == [true, false, false, false, false]
  expect Facts(Grammar { ..grammar, start: 3 }).is_used == [true, false, false, false, true]
  expect Facts(Grammar { ..grammar, start: 2 }).is_used == [false, false, false, false, false]
}

test "the rules that are used agree with the model" {
  grammar = random_grammar(each(Shape.all), each(0..200))
  expect Facts(grammar).is_used
    == List.filled_by(grammar.rules.size, at => model.is_used(grammar, at))
}
