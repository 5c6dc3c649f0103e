import ./facts { Facts }
import ./grammar { Grammar }
import ./model { Cell, Model, Shape, inputs_up_to, random_grammar }
import ./notation

fn ambiguous_span(rules: Str, input: Str) -> Text {
  grammar = notation.read(rules)
  :ambiguous(_, found) = of(Plan(Facts(grammar)), input.words().list()) else return "none"
  "{grammar.names[found.name]} {found.span.from}..{found.span.to}"
}

test "a dangling else is found inside a longer input" {
  rules = `block -> s | block ";" s  s -> "x" | "if" s | "if" s "else" s`
  expect ambiguous_span(rules, "x ; if if if x else x ; x") == "s 3..8"
  expect ambiguous_span(rules, "x ; if if x else x else x") == "none"
}

test "the shortest span wins, and then the leftmost" {
  rules = `s -> s s | "a" | t | "b"  t -> "b"`
  expect ambiguous_span(rules, "a a a a") == "s 0..3"
  expect ambiguous_span(rules, "a a a b b") == "s 3..4"
}

test "over one span, the first name whose readings part ways at the top wins" {
  start = each("s -> t | u", "s -> u | t")
  expect ambiguous_span(`top -> s  t -> "a" | "a"  u -> "a" | "a"  ` + start, "a") == "t 0..1"
  expect ambiguous_span(`top -> s  u -> "a" | "a"  t -> "a" | "a"  ` + start, "a") == "u 0..1"
  expect ambiguous_span("top -> s  " + start + `  t -> "a" | "a"  u -> "a"`, "a") == "s 0..1"
}

test "an ambiguous span that no parse uses is left out" {
  rules = `s -> t "b" "c" | "a" "b" | s "d" | s "d"  t -> "a" | "a"`
  expect ambiguous_span(rules, "a b") == "none"
  expect ambiguous_span(rules, "a b d") == "s 0..3"
}

fn expect_shortest(found: Ambiguity, expected: Model, whole: Cell) {
  expect expected.shortest_ambiguity(expected.cells_below(whole))
    == (found.name, found.span.from, found.span.to)
}

fn expect_cycle(found: Cycle, grammar: Grammar, expected: Model, whole: Cell) {
  expect not found.rules.is_empty()
  for at, position in found.rules {
    rule = grammar.rules[position]
    next = grammar.rules[found.rules[(at + 1) % found.rules.size]]
    cell = (rule.name, found.span.from, found.span.to)
    expect rule.symbols.has(:name(next.name)) and rule.symbols.all(symbol => symbol is :name(_))
    expect expected.cells_below(whole).has(cell) and expected.count(cell) == "infinite"
  }
}

test "verdicts, shortest spans and cycles agree with the model" {
  grammar = random_grammar(each(Shape.all), each(0..400))
  for tokens in inputs_up_to(4) {
    expected = Model(grammar, tokens)
    whole = model.whole_input(grammar, tokens.size)
    match of(Plan(Facts(grammar)), tokens) {
      :no_parse(_) => expect expected.count(whole) == "0"
      :one_parse => expect expected.count(whole) == "1"
      :ambiguous(count, shortest) => {
        expect expected.number(whole) == count
        expect_shortest(shortest, expected, whole)
      }
      :infinite(endless, shortest) => {
        expect expected.number(whole) is none
        expect_shortest(shortest, expected, whole)
        expect_cycle(endless, grammar, expected, whole)
      }
    }
  }
}

test "an ambiguity's top rules are all that the model has for its name and span" {
  grammar = random_grammar(each(Shape.all), each(0..200))
  plan = Plan(Facts(grammar))
  for tokens in inputs_up_to(4) {
    found = of(plan, tokens)
    shown = found.ambiguity() else continue
    expected = Model(grammar, tokens)
    cell = (shown.name, shown.span.from, shown.span.to)
    expect shown.top_rules == List<Size>
      .filled_by(grammar.rules.size, at => at)
      .filter(at => not expected.divisions_by(grammar.rules[at], tokens, cell).is_empty())
  }
}
