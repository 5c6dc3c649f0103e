import ./model { Shape, random_grammar, usable_chains }
import ./notation
import ./usage

fn counted(grammar: Grammar, depth: Size) -> Nat { count(grammar, usage.by_rule(grammar), depth) }

test "each place counts separately, and the count is exact however large it is" {
  sums = notation.read(`sum -> sum "+" sum | "n"`)
  expect [1, 2, 3].map(depth => "{counted(sums, depth)}") == ["2", "6", "14"]
  expect counted(sums, 200).add(Nat.from_u64(2)) == Nat.from_u64(2).pow(201)
}

test "counting stops when no chain goes deeper" {
  expect "{counted(notation.read(`s -> t t  t -> "a"`), 1 << 50)}" == "4"
}

test "the number of chains is the number that the model lists" {
  grammar = random_grammar(each(Shape.all), each(0..100))
  depth = each(1..=3)
  expect "{counted(grammar, depth)}" == "{usable_chains(grammar, depth).size}"
}
