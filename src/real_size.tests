// Grammars of a real language's size, whose lookahead sets take several words and many rounds to
// settle. Each is written out and read back, as a user's would be.
import random { Rng }
import ./chart { Plan }
import ./facts { Facts }
import ./grammar { Grammar, Symbol }
import ./lengths
import ./model { Body, Model, shuffled_grammar }
import ./notation
import ./spans
import ./verdict { Verdict }

const name_count = 48
const token_count = 200

fn random_token(edit rng: Rng) -> Text { "t{rng.below(token_count)}" }

// Each name has a rule with no names in it, and one that uses the next name, so all are in use.
fn large_grammar(edit rng: Rng) -> Grammar {
  var bodies = List<Body>()
  for name in 0..name_count {
    bodies.push((name, List<Symbol>.filled_by(rng.below(3), _ => :token(random_token(edit rng)))))
    for number in 0..rng.between(2, 5) {
      var symbols = List<Symbol>.filled_by(rng.between(1, 5), _ => {
        if rng.chance(0.6) { :token(random_token(edit rng)) } else { :name(rng.below(name_count)) }
      })

      if number == 0 {
        symbols[rng.below(symbols.size)] = :name((name + 1) % name_count)
      }

      bodies.push((name, symbols))
    }
  }

  used = Set.of(bodies.flat_map(body => body.1.filter(symbol => symbol is :token(_))))
  expect used.size > 128
  Grammar { ..shuffled_grammar(edit rng, name_count, bodies), start: rng.below(name_count) }
}

fn read_back(grammar: Grammar) -> Grammar {
  again = notation.read(model.written_out(grammar))
  start = again.names.find(grammar.names[grammar.start]) else panic("every name is read")
  Grammar { ..again, start }
}

// Returns the tokens of a random derivation. Below `depth`, it only takes rules with no names.
fn sentence(edit rng: Rng, grammar: Grammar, name: Size, depth: Int) -> List<Text> {
  rules = grammar.rules.filter(
    rule => rule.name == name and (depth > 0 or rule.symbols.all(symbol => symbol is :token(_)))
  )
  var tokens = List<Text>()
  for symbol in rules[rng.below(rules.size)].symbols {
    match symbol {
      :token(token) => tokens.push(token)
      :name(inner) => tokens.append(sentence(edit rng, grammar, inner, depth - 1))
    }
  }

  tokens
}

fn count_in(found: Verdict) -> Text {
  match found {
    :no_parse(_) => "0"
    :one_parse => "1"
    :ambiguous(count, _) => "{count}"
    :infinite(_, _) => "infinite"
  }
}

test "a large grammar's sentences, and near misses, have the model's counts" {
  var rng = random.new(each(0..8))
  grammar = large_grammar(edit rng)
  loaded = read_back(grammar)
  plan = Plan(Facts(loaded))
  for _ in 0..20 {
    whole = sentence(edit rng, grammar, grammar.start, rng.between(1, 2))
    var damaged = copy whole
    damaged.insert(rng.below(whole.size + 1), random_token(edit rng))
    _ = damaged.remove(rng.below(damaged.size))
    for input in [whole, damaged] {
      tokens = input.first_items(9).map(token => token[..])
      expect count_in(verdict.of(plan, tokens)) == model.count_parses(grammar, tokens)
    }
  }
}

// These are too long for the model, but spans doesn't look ahead.
test "looking ahead loses no parse of a large grammar's long sentences" {
  var rng = random.new(each(0..8))
  grammar = read_back(large_grammar(edit rng))
  plan = Plan(Facts(grammar))
  for _ in 0..100 {
    input = sentence(edit rng, grammar, grammar.start, rng.between(3, 8))
    tokens = input.map(token => token[..])
    rows = spans.count_all(plan, tokens).rows
    whole = rows.first_where(
      row => row.name == grammar.start and row.span.to - row.span.from == tokens.size
    )
    expect whole.map(row => "{row.count}") == count_in(verdict.of(plan, tokens))
  }
}

test "a large grammar's lengths have the counts that the model gives if all tokens are alike" {
  var rng = random.new(each(0..8))
  grammar = large_grammar(edit rng)
  var alike = copy grammar
  for edit rule in alike.rules {
    for edit symbol in rule.symbols {
      if symbol is :token(_) { symbol = :token("a") }
    }
  }

  expected = Model(alike, List<Str>.filled(8, "a"))
  loaded = read_back(grammar)
  all = lengths.derive(Facts(loaded), 8)
  for length in 0..=8 {
    expect "{all.count(length)}" == expected.count(model.whole_input(grammar, length))
  }
}
