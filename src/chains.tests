import ./grammar { Grammar }
import ./model { Shape, chains_in, ordered_inputs, random_grammar, usable_chains }
import ./notation

fn counted(grammar: Grammar, depth: Size) -> Nat { count(Facts(grammar), depth) }

test "each place counts separately, and the count is exact however large it is" {
  sums = notation.read(`sum -> sum "+" sum | "n"`)
  expect [1, 2, 3].map(depth => "{counted(sums, depth)}") == ["2", "6", "14"]
  expect counted(sums, 200).add(Nat.from_u64(2)) == Nat.from_u64(2).pow(201)
}

test "counting stops when no chain goes deeper" {
  expect "{counted(notation.read(`s -> t t  t -> "a"`), 1 << 50)}" == "4"
}

test "the number of chains is the number that the model lists" {
  grammar = random_grammar(each(Shape.all), each(0..100))
  depth = each(1..=3)
  expect "{counted(grammar, depth)}" == "{usable_chains(grammar, depth).size}"
}

fn inputs_for(rules: Str, depth: Size) -> List<Text> {
  grammar = notation.read(rules)
  book = Phrasebook(Facts(grammar))
  first_inputs(book, depth).map(input => input.join(" "))
}

test "which context comes first depends on what's in it" {
  expect inputs_for(`s -> "z" "z" "z" | x "m" | "m" x  x -> "z" | "a"`, 1)
    == ["z m", "m z", "m a", "z z z"]

  // The choice is made two rules above the name.
  expect inputs_for(`s -> "z" "z" "z" | y "m" | "m" y  y -> x  x -> "z" | "a"`, 1)
    == ["z m", "m z", "m a", "z z z"]
}

test "chains that share an input aren't followed one by one" {
  expect inputs_for(`s -> s s | %empty`, 200) == [""]
  expect inputs_for(`s -> t t  t -> "a" | "b"`, 1 << 50) == ["a a", "a b", "b a"]
}

test "the short inputs are those that have a chain that no earlier input has" {
  seed = each(0..150)
  grammar = random_grammar(each(Shape.all), seed)
  (depth, longest) = (1 + seed % 3, 5)
  var seen = Set<model.Chain>(), expected = List<Text>()
  for input in ordered_inputs(grammar, longest) {
    found = chains_in(grammar, input, depth)
    if not seen.has_all(found) { expected.push(input.join(" ")) }
    seen.add_all(found)
  }

  book = Phrasebook(Facts(grammar))
  inputs = first_inputs(book, depth)
  expect inputs.filter(input => input.size <= longest).map(input => input.join(" ")) == expected

  // There are longer inputs exactly when some chain needs one.
  expect inputs.any(input => input.size > longest)
    == (seen != Set.of(usable_chains(grammar, depth)))
}

test "each input, however long, has a new chain, and together they have all that are usable" {
  set_time_limit(120s)
  seed = each(0..60)
  grammar = random_grammar(each(Shape.all), seed)
  depth = 1 + seed % 2
  book = Phrasebook(Facts(grammar))
  var seen = Set<model.Chain>()
  for input in first_inputs(book, depth) {
    found = chains_in(grammar, input, depth)
    expect not seen.has_all(found)
    seen.add_all(found)
  }

  expect seen == Set.of(usable_chains(grammar, depth))
}
