// Puts results into words. People count tokens from 1, and a range includes both of its ends.
import printf
import ./count { Count }
import ./grammar { Grammar, quoted }
import ./verdict as verdicts { Tally, Verdict }

pub fn verdict(grammar: Grammar, tokens: [Str], found: Verdict) -> Text {
  match found {
    :no_parse(progress) => "no parse: {obstacle(grammar, tokens, progress)}"
    :one_parse => "1 parse"
    :ambiguous(count) => parses(count)
  }
}

fn parses(count: Count) -> Text {
  if count is :infinite { "infinite parses" } else { "{count} parses" }
}

// Says why parsing stopped after `progress` tokens.
fn obstacle(grammar: Grammar, tokens: [Str], progress: Size) -> Text {
  token = tokens.get(progress) else return "the input ends too soon"
  is_known = grammar.rules.any(
    rule => rule.symbols.any(symbol => symbol is :token(known) and known == token)
  )
  problem = if is_known { "can't come here" } else { "isn't in the grammar" }
  "token {progress + 1}, {printf.replace_control_chars(quoted(token))}, {problem}"
}

const no_proof =
  "This doesn't prove that the grammar is unambiguous: other inputs may have several parses."

pub fn summary(tally: Tally) -> Text {
  // Finding no ambiguity is never presented as proof that there's none.
  claim if tally.ambiguous == 0 { result.ends_with(no_proof) }

  total = tally.one_parse + tally.ambiguous + tally.no_parse
  totals = "Checked {total.with_noun("input", "inputs")}: {tally.one_parse} with one parse, "
    + "{tally.ambiguous} ambiguous, {tally.no_parse} with no parse."
  if tally.ambiguous == 0 { totals + "\n" + no_proof } else { totals }
}
