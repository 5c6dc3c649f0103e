import ./model

fn rules_of(text: Str) -> List<Text> {
  parsed = read(text)
  parsed.rules.map(rule => "{rule.line}: #{rule.number} {parsed.rule_text(rule)}")
}

fn mistake_in(text: Str) -> Text {
  _ = read(text) catch e { return "{e.line}:{e.column}: {e.message}" }
  "none"
}

test "rules may wrap, share a line, or add to an earlier name" {
  text = """
    # Lists.
    list -> list ',' item  # A comment.
      | item
    item -> "#" "|"
      "->"  list->%empty
    """
  expect rules_of(text) == [
    `2: #1 list -> list "," item`,
    `3: #2 list -> item`,
    `4: #1 item -> "#" "|" "->"`,
    `5: #3 list -> %empty`,
  ]
  expect read(text).names == ["list", "item"]
}

test "a token may hold quotes, backslashes and any letter" {
  expect read(`s -> "\"" '\'' "'" "\\" "é"`).rules[0].symbols
    == [:token(`"`), :token("'"), :token("'"), :token(`\`), :token("é")]
  expect rules_of(`s -> '"\\'`) == [`1: #1 s -> "\"\\"`]
}

test "each mistake is reported where it is" {
  expect mistake_in("# Nothing.") == `1:1: expected a rule, such as list -> "x"`
  expect mistake_in("\n s 'a'") == `2:2: expected a rule, such as list -> "x"`
  expect mistake_in("s -> 'a' t") == "1:10: t has no rule: if it's a token, put it in quotes"
  expect mistake_in("s -> 'a' |")
    == "1:10: this alternative is blank: write %empty to match nothing"
  expect mistake_in("s ->\nt -> s")
    == "1:1: this alternative is blank: write %empty to match nothing"
  expect mistake_in("s -> 'a' %empty") == "1:10: %empty has to be the whole alternative"
  expect mistake_in("s -> 'a'*") == "1:9: expected a name, a quoted token, %empty or |"
  expect mistake_in(each("s -> 'a", "s -> 'a\n'", `s -> 'a\`)) == "1:6: this quote isn't closed"
  expect mistake_in("s -> ''") == "1:6: a token can't be empty: write %empty"
  expect mistake_in("s -> '\u{feff}a'") == "1:7: a token can't start with a byte-order mark"
  expect mistake_in("s -> 'a b'") == "1:8: a token can't contain a space or a control character"
  expect mistake_in(`s -> '\n'`) == "1:7: a backslash can only come before a quote or a backslash"
}

table Piece | text: Str {
  define_s  | " s -> "
  define_t  | "\nt->"
  name      | " s "
  token     | `"a"`
  quote     | "'"
  backslash | `\`
  accent    | "é"
  bar       | "|"
  empty     | "%empty "
  comment   | "#"
}

test "any text is refused, or gives rules that read back the same" (pieces: List<Piece>) {
  parsed = read("s -> 'a' " + pieces.map(piece => piece.text).join("")) catch _ { return }
  again = read(model.written_out(parsed))
  expect again.names == parsed.names
  expect again.rules.map(rule => Rule { ..rule, line: 0 })
    == parsed.rules.map(rule => Rule { ..rule, line: 0 })
}
