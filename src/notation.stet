// Reads a grammar's file:
//
//     # A comment.
//     list -> list "," item | item
//     item -> "x"
//           | %empty
import scan { Scanner }
import ./grammar { Grammar, Rule, Symbol }

const name_bytes = ascii_set_where(c => c is 'a'..='z' | 'A'..='Z' | '0'..='9' | '_')

// Some editors show this as the end of a line and others don't, so it's refused in every file.
pub const lone_return = "a carriage return with no line feed after it: end lines with LF or CR LF"

pub const byte_order_mark = "\u{feff}"

// Returns the grammar, which starts at the first name that it defines.
pub fn read(text: Str) -> Grammar {
  for at, byte in text.bytes {
    if byte == '\r' and text.get(at + 1) != '\n' {
      fail scan.new(text).error_at(at, "this is {lone_return}")
    }
  }

  words = split_words(text)
  names = defined_names(words)
  if words.first()?.kind is not :definition(_) {
    fail scan.new(text).error_at(words.first()?.at else 0, `expected a rule, such as list -> "x"`)
  }

  lines = scan.LineIndex.new(text)
  var rules = List<Rule>(), name = 0, rule_counts = List.filled(names.size, 0)
  for at, word in words {
    match word.kind {
      :definition(defined) => name = names.get(defined) else panic("every definition is listed")
      :bar => {}
      :name(_) | :token(_) | :empty => continue
    }

    rest = words[at + 1..]
    body = rest[..rest.find_where(next => next.kind is :definition(_) | :bar) else rest.size]
    first = body.first() else fail scan.new(text)
      .error_at(word.at, "this alternative is blank: write %empty to match nothing")

    rule_counts[name] += 1
    rules.push(Rule {
      name,
      symbols: read_symbols(text, body, names),
      number: rule_counts[name],
      line: lines.line_at(first.at),
    })
  }

  Grammar { names: names.keys(), rules }
}

// A definition is a name and the arrow after it.
type Kind = definition(Text) | bar | name(Text) | token(Text) | empty

// `at` is the word's offset in the file.
type Word { kind: Kind, at: Size }

fn split_words(text: Str) -> List<Word> {
  var input = scan.new(text, scan.Comments { line: "#" }), words = List<Word>()
  while input.skip_to_token() is some(byte) {
    at = input.offset()
    kind: Kind = if byte is '"' | '\'' {
      :token(read_token(edit input))
    } else if input.eat("|") {
      :bar
    } else if input.eat_keyword("%empty", name_bytes) {
      :empty
    } else {
      name = input.eat_while(name_bytes)
      if name.is_empty() {
        fail input.error("expected a name, a quoted token, %empty or |")
      }

      if input.eat_token("->") { :definition(name) } else { :name(name) }
    }

    words.push(Word { kind, at })
  }

  words
}

// Reads a token from its opening quote to its closing one.
fn read_token(edit input: Scanner) -> Text {
  start = input.offset()
  quote = input.next()
  var token = ""
  loop {
    at = input.offset()
    var char = input.next() else fail input.error_at(start, "this quote isn't closed")
    if char == quote { break }
    if char is '\n' | '\r' { fail input.error_at(start, "this quote isn't closed") }
    if char == '\\' {
      char = input.next() else fail input.error_at(start, "this quote isn't closed")
      if char is not '\\' | '"' | '\'' {
        fail input.error_at(at, "a backslash can only come before a quote or a backslash")
      }
    }

    // Samples are split at spaces, so no sample could have such a token.
    if char.is_space() or char.is_unsafe_to_print() {
      fail input.error_at(at, "a token can't contain a space or a control character")
    }

    // The mark is dropped from the start of the samples, so such a token would lose its parses
    // there.
    if token.is_empty() and char == '\u{feff}' {
      fail input.error_at(at, "a token can't start with a byte-order mark")
    }

    token.push_char(char)
  }

  if token.is_empty() {
    fail input.error_at(start, "a token can't be empty: write %empty")
  }

  token
}

// Numbers the names in the order of their first definitions.
fn defined_names(words: [Word]) -> Map<Text, Size> {
  var names = Map<Text, Size>()
  for word in words {
    if word.kind is :definition(name) and not names.has(name) { names[name] = names.size }
  }

  names
}

fn read_symbols(text: Str, body: [Word], names: Map<Text, Size>) -> List<Symbol> {
  var symbols = List<Symbol>()
  for word in body {
    match word.kind {
      :token(token) => symbols.push(:token(token))
      :name(name) => symbols.push(
        :name(
          names.get(name) else fail scan.new(text)
            .error_at(word.at, "{name} has no rule: if it's a token, put it in quotes")
        )
      )
      :empty => if body.size > 1 {
        fail scan.new(text).error_at(word.at, "%empty has to be the whole alternative")
      }
      :definition(_) | :bar => panic("an alternative ends before these")
    }
  }

  symbols
}
