// Reads reports back as a user would, with just the grammar's file and the sample to go by.
import scan { Scanner }
import ./chart { Plan }
import ./facts { Facts }
import ./model { Shape, can_begin, inputs_up_to, random_grammar }
import ./notation

// What stands for the model's tokens a and b, in a sample and then in a grammar or a tree.
table Spelling | a: Str | b: Str | quoted_a: Str | quoted_b: Str {
  plain        | "a"    | "b"    | `"a"`         | `"b"`
  brackets     | "(s#1" | ")"    | `"(s#1"`      | `")"`
  escapes      | `"`    | `\"`   | `"\""`        | `"\\\""`
}

// Returns the lines of a grammar's file, with one rule on each.
fn file_lines(grammar: Grammar, spelling: Spelling) -> List<Text> {
  grammar.rules.map(rule => {
    words: List<Str> = rule.symbols.map(symbol => match symbol {
      :token(token) => if token == "a" { spelling.quoted_a } else { spelling.quoted_b }
      :name(name) => grammar.names[name][..]
    })

    "{grammar.names[rule.name]} -> {if words.is_empty() { "%empty" } else { words.join(" ") }}"
  })
}

// What a printed tree says: its top rule's line, its tokens, and how that rule groups them.
type Reading { line: Size, tokens: List<Text>, groups: List<Text> }

// Reads a printed tree of this name, and expects each node to follow the rule that it cites.
fn read_tree(edit input: Scanner, name: Str, file: [Text], spelling: Spelling) -> Reading {
  expect input.eat("({name}#")
  number = input.eat_while(ascii_set("0123456789")).to_int() else panic("a rule has a number")
  at = List
    .filled_by(file.size, each => each)
    .filter(each => file[each].starts_with("{name} -> "))[number - 1]

  var found = Reading { line: at + 1, tokens: [], groups: [] }
  for word in file[at].words().list()[2..] {
    if word == "%empty" { continue }
    expect input.eat(" ")
    if word.starts_with(`"`) {
      expect input.eat(word)
      token = if word == spelling.quoted_a { spelling.a } else { spelling.b }
      found.tokens.push(token)
      found.groups.push(token)
    } else {
      inner = read_tree(edit input, word, file, spelling)
      found.tokens.extend(inner.tokens)
      found.groups.push("‹{inner.tokens.join(" ")}›")
    }
  }

  expect input.eat(")")
  found
}

// Returns the part of the sample that words such as "tokens 2-3" refer to.
fn tokens_at(where_text: Str, sample: [Str]) -> List<Text> {
  if where_text.starts_with("no tokens") { return [] }
  ends =
    where_text.words().list()[1].split('-').map(end => end.to_int() else panic("it's a number"))
  sample[ends[0] - 1..ends[ends.size - 1]].map(token => "{token}")
}

fn after_colon(words: [Text]) -> Text {
  if words.is_empty() { "" } else { ": " + words.join(" ") }
}

fn expect_two_trees(printed: Str, sample: [Str], file: [Text], spelling: Spelling) {
  all_lines = printed.lines()
  lines = all_lines.last_items(7)
  heading = lines[0].strip_prefix("  shortest ambiguous span: ") else panic("a span is shown")
  (name, some(rest)) = heading.cut_text(" over ") else panic("a span has a name")
  where_text = rest.cut(':').0
  covered = tokens_at(where_text, sample)
  expect rest == where_text + after_colon(covered)

  for number in [1, 2] {
    [groups, by_rule, whole] = lines[3 * number - 2..=3 * number] else panic("it's three lines")
    var input = scan.new(whole.trim_start())
    found = read_tree(edit input, name, file, spelling)
    expect input.next() is none and found.tokens == covered
    expect groups == "  reading {number}" + after_colon(found.groups)
    expect by_rule == "    by {file[found.line - 1]} (grammar line {found.line})"
  }

  expect lines[3] != lines[6]
}

test "every printed ambiguity has two different valid trees for the tokens that it names" {
  seed = each(0..300)
  spelling = Spelling.all[seed % Spelling.all.size]
  file = file_lines(random_grammar(each(Shape.all), seed), spelling)
  grammar = notation.read(file.join("\n"))
  plan = Plan(Facts(grammar))
  for input in inputs_up_to(4) {
    sample = input.map(token => if token == "a" { spelling.a } else { spelling.b })
    judged = verdict(grammar, sample, verdicts.of(plan, sample))
    if judged != "1 parse" and not judged.starts_with("no parse: ") {
      expect_two_trees(judged, sample, file, spelling)
    }

    listed = span_table(grammar, sample, spans.count_all(plan, sample))
    if listed.lines()[1..].any(row => not row.ends_with(": 1")) {
      expect_two_trees(listed, sample, file, spelling)
    }
  }
}

// Returns what to say of a sample with no parse.
fn expected_reason(grammar: Grammar, sample: [Str]) -> Text {
  if not can_begin(grammar, grammar.start, []) {
    return "{grammar.names[grammar.start]} matches nothing"
  }

  for at, token in sample {
    if can_begin(grammar, grammar.start, sample[..=at]) { continue }
    is_written = grammar.rules.any(rule => rule.symbols.has(:token(token)))
    problem = if is_written { "can't come here" } else { "isn't in the grammar" }
    return "token {at + 1}, \"{token}\", {problem}"
  }

  "the input ends too soon"
}

test "a sample is stuck just where it stops being the beginning of a valid input" {
  grammar = random_grammar(each(Shape.all), each(0..200))
  plan = Plan(Facts(grammar))
  for sample in inputs_up_to(4) {
    judged = verdict(grammar, sample, verdicts.of(plan, sample))
    if judged.strip_prefix("no parse: ") is some(reason) {
      expect reason == expected_reason(grammar, sample)
    }
  }
}
