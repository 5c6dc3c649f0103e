import ./model { Model, inputs_up_to, random_grammar }
import ./notation

fn Chart.count(self) -> Text {
  root = @root else return "0"
  "{@forest.count_trees(@forest.used_by([root]))[root]}"
}

fn count_of(rules: Str, input: Str) -> Text {
  parse(notation.read(rules), input.words().list()).count()
}

test "a sum's parses are the Catalan numbers" {
  sums = `s -> s "+" s | "n"`
  expect [0, 1, 2, 3, 4].map(n => count_of(sums, "n" + " + n".repeat(n)))
    == ["1", "1", "2", "5", "14"]
  expect count_of(sums, "n" + " + n".repeat(100))
    == "896519947090131496687170070074100632420837521538745909320"
  expect count_of(sums, each("", "+", "n +", "n n", "n + x")) == "0"
}

test "empty rules and repeated rules give parses of their own" {
  expect count_of(`s -> t t t  t -> "a" | %empty`, "a") == "3"
  expect count_of(`s -> t t  t -> %empty | %empty`, "") == "4"
  expect count_of(`s -> "a" | "a"`, "a") == "2"
}

test "a cycle is infinite just for the inputs that can use it" {
  expect count_of(`s -> s | "a"`, "a") == "infinite"
  expect count_of(`s -> s s | "a" | %empty`, each("", "a", "a a")) == "infinite"
  expect count_of(`s -> t "b" | "a" "c"  t -> t | "a"`, "a b") == "infinite"
  expect count_of(`s -> t "b" | "a" "c"  t -> t | "a"`, "a c") == "1"
  expect count_of(`s -> t | "a"  t -> t`, "a") == "1"
  expect count_of(`s -> s`, each("", "a")) == "0"
}

test "counts agree with the model" {
  grammar = random_grammar(each(0..400))
  for tokens in inputs_up_to(4) {
    expect parse(grammar, tokens).count() == Model(grammar, tokens).count((0, 0, tokens.size))
  }
}
