import ./model { Shape, inputs_up_to, random_grammar }
import ./notation

fn Chart.count(self) -> Text {
  root = @root else return "0"
  "{@forest.count_trees(@forest.reachable_from([root]))[root]}"
}

fn count_of(rules: Str, input: Str) -> Text {
  grammar = notation.read(rules)
  parse(Plan(Facts(grammar)), input.words().list()).count()
}

test "a sum's parses are the Catalan numbers" {
  sums = `s -> s "+" s | "n"`
  expect [0, 1, 2, 3, 4].map(n => count_of(sums, "n" + " + n".repeat(n)))
    == ["1", "1", "2", "5", "14"]
  expect count_of(sums, "n" + " + n".repeat(100))
    == "896519947090131496687170070074100632420837521538745909320"
  expect count_of(sums, each("", "+", "n +", "n n", "n + x")) == "0"
}

test "empty rules and repeated rules give parses of their own" {
  expect count_of(`s -> t t t  t -> "a" | %empty`, "a") == "3"
  expect count_of(`s -> t t  t -> %empty | %empty`, "") == "4"
  expect count_of(`s -> "a" | "a"`, "a") == "2"
}

test "a cycle is infinite just for the inputs that can use it" {
  expect count_of(`s -> s | "a"`, "a") == "infinite"
  expect count_of(`s -> s s | "a" | %empty`, each("", "a", "a a")) == "infinite"
  expect count_of(`s -> t "b" | "a" "c"  t -> t | "a"`, "a b") == "infinite"
  expect count_of(`s -> t "b" | "a" "c"  t -> t | "a"`, "a c") == "1"
  expect count_of(`s -> t | "a"  t -> t`, "a") == "1"
  expect count_of(`s -> s`, each("", "a")) == "0"
}

test "counts agree with the model" {
  grammar = random_grammar(each(Shape.all), each(0..400))
  for tokens in inputs_up_to(4) {
    expect parse(Plan(Facts(grammar)), tokens).count() == model.count_parses(grammar, tokens)
  }
}

test "a long list takes a few nodes for each token, whichever way it recurses" {
  grammar = notation.read(
    each(
      `s -> "x" | s "," "x"`,
      `s -> "x" | "x" "," s`,
      `top -> s gap  s -> gap "x" rest  rest -> %empty | "," s  gap -> %empty | "_"`,
    )
  )
  tokens = List<Str>.filled_by(2001, at => if at % 2 == 0 { "x" } else { "," })
  parsed = parse(Plan(Facts(grammar)), tokens)
  expect parsed.count() == "1"
  expect parsed.forest.nodes.size < 10 * tokens.size
}

test "the parser does just the work that it would do without the unused rules" {
  grammar = random_grammar(each(Shape.all), each(0..200))
  trimmed = model.without_unused_rules(grammar)
  (plan, trimmed_plan) = (Plan(Facts(grammar)), Plan(Facts(trimmed)))
  for tokens in inputs_up_to(4) {
    expect parse(plan, tokens).forest.nodes.map(node => (node.span, node.ways))
      == parse(trimmed_plan, tokens).forest.nodes.map(node => (node.span, node.ways))
  }
}

test "among hundreds of alternatives, all that fit are started, in the grammar's order" {
  // A name's rules are looked at in groups, so these sizes are at and around the ends of groups.
  size = each(255, 256, 257, 512, 700)
  words = List.filled_by(size, at => "w{at % 300}")
  alternatives = List.filled_by(size, at => "{["", "gap "][at % 7 % 2]}'{words[at]}'")
  grammar = notation.read("s -> {alternatives.join(" | ")}  gap -> %empty")
  plan = Plan(Facts(grammar))
  for word in words.first_items(300) {
    started = parse(plan, [word]).forest.nodes.filter_map(node => {
      if node.label is :prefix(rule, 0) and rule < size { rule } else { none }
    })

    expect started == List<Size>.filled_by(size, at => at).filter(at => words[at] == word)
  }
}

test "no input with a parse starts with the tokens up to the one that got stuck" {
  grammar = random_grammar(each(Shape.all), each(0..200))
  inputs = inputs_up_to(4)
  accepted = inputs.filter(tokens => model.count_parses(grammar, tokens) != "0")
  for tokens in inputs {
    progress = parse(Plan(Facts(grammar)), tokens).progress
    if progress == tokens.size { continue }
    expect not accepted.any(other => other.first_items(progress + 1) == tokens[..progress + 1])
  }
}
