// Puts results into words. People count tokens from 1, and a range includes both of its ends.
import big { Nat }
import printf
import ./ambiguity { Ambiguity }
import ./causes { Group }
import ./count { Count }
import ./cycle { Cycle }
import ./forest { Span }
import ./grammar { Grammar, Rule, quoted }
import ./spans
import ./tree { Tree }
import ./verdict as verdicts { Obstacle, Tally, Verdict }

// The grammar.

// `first` is the name's first rule.
pub fn unmatched_warning(grammar: Grammar, first: Rule) -> Text {
  "parses: warning: {matches_nothing(grammar, first.name)} (grammar line {first.line})"
}

// This is inline because a call for each rule slows the listing of a long word list by 1 or 2%.
pub inline fn listed_rule(grammar: Grammar, rule: Rule) -> Text {
  "{grammar.rule_label(rule)}, line {rule.line}: {grammar.rule_text(rule)}"
}

// Inputs that were checked or skipped.

// Puts what's said of a sample or a generated input under the number of its line.
pub fn on_line(line_number: Int, text: Str) -> Text { "line {line_number}: {text}" }

pub fn verdict(grammar: Grammar, tokens: [Str], found: Verdict) -> Text {
  match found {
    :no_parse(reason) => "no parse: {obstacle(grammar, tokens, reason)}"
    :one_parse => "1 parse"
    :ambiguous(count, shortest) => "{count} parses\n{readings(grammar, tokens, shortest)}"
    :infinite(endless, shortest) =>
      "infinite parses\n{cycle_rules(grammar, endless)}\n{readings(grammar, tokens, shortest)}"
  }
}

pub fn span_table(grammar: Grammar, tokens: [Str], found: spans.Table) -> Text {
  var out = counted(tokens.size, "token")
  for row in found.rows {
    out.add("\n  {grammar.names[row.name]} over {place(row.span)}: {row.count}")
  }

  if found.shortest is some(shortest) { out.add("\n{readings(grammar, tokens, shortest)}") }
  out
}

pub fn skipped(tokens: [Str], limit: u64) -> Text {
  "skipped: {counted(tokens.size, "token")}, over the limit of {limit}"
}

pub fn skipped_total(number: Int) -> Text { "Skipped {counted(number, "input")}." }

pub const no_proof =
  "This doesn't prove that the grammar is unambiguous: other inputs may have several parses."

pub fn summary(tally: Tally) -> Text {
  // Finding no ambiguity is never presented as proof that there's none.
  claim if tally.ambiguous == 0 { result.ends_with(no_proof) }

  totals = "Checked {counted(tally.total(), "input")}: {tally.one_parse} with one parse, "
    + "{tally.ambiguous} ambiguous, {tally.no_parse} with no parse."
  if tally.ambiguous == 0 { totals + "\n" + no_proof } else { totals }
}

// lengths and generate.

pub fn length_count(length: Size, count: Count) -> Text { "length {length}: {count}" }

pub fn example(grammar: Grammar, tokens: [Str], found: Verdict) -> Text {
  "For example, ‹{tokens.join(" ")}› has {verdict(grammar, tokens, found)}"
}

pub fn no_even_draw(length: Size) -> Text {
  "The derivations of length {length} are infinite, so there's no even draw."
}

pub fn no_input(length: Size) -> Text {
  "No input has length {length}. The lengths command shows which lengths there are."
}

pub fn drawing(length: Size, total: Nat, seed: u64) -> Text {
  "Derivations of length {length}: {total}. Drawing with --seed {seed}."
}

// cover.

pub fn nothing_to_cover(grammar: Grammar) -> Text {
  "There is nothing to cover: {matches_nothing(grammar, grammar.start)}."
}

pub fn chain_count(depth: Size, count: Nat) -> Text { "Chains to depth {depth}: {count}." }

pub fn unused(grammar: Grammar, rule: Rule) -> Text {
  "No valid input uses {grammar.rule_label(rule)} (grammar line {rule.line})."
}

// Returns a cause's heading, and what count says of its first input.
pub fn cause(
  grammar: Grammar,
  inputs: [List<Str>],
  number: Int,
  rules: [Size],
  group: Group,
) -> Text {
  labels = rules.map(rule => grammar.rule_label(grammar.rules[rule]))
  at = group.inputs[0]
  "cause {number}: {labels.join(", ")} ({counted(group.inputs.size, "input")})\n"
    + on_line(at + 1, verdict(grammar, inputs[at], group.first))
}

// The parts of a report.

fn obstacle(grammar: Grammar, tokens: [Str], reason: Obstacle) -> Text {
  match reason {
    :unmatched_start => matches_nothing(grammar, grammar.start)
    :token(at, is_known) => blamed_token(at, tokens[at], is_known)
    :early_end => "the input ends too soon"
  }
}

fn blamed_token(at: Size, token: Str, is_known: Bool) -> Text {
  problem = if is_known { "can't come here" } else { "isn't in the grammar" }
  "token {at + 1}, {printf.replace_control_chars(quoted(token))}, {problem}"
}

fn matches_nothing(grammar: Grammar, name: Size) -> Text { "{grammar.names[name]} matches nothing" }

fn cycle_rules(grammar: Grammar, endless: Cycle) -> Text {
  var out = "  this cycle can repeat without end over {place(endless.span)}:"
  for rule in endless.rules { out.add("\n    {cited(grammar, grammar.rules[rule])}") }
  out
}

fn readings(grammar: Grammar, tokens: [Str], found: Ambiguity) -> Text {
  heading = "  shortest ambiguous span: {grammar.names[found.name]} over {place(found.span)}"
  lines = [
    with_tokens(heading, tokens[found.span.from..found.span.to].join(" ")),
    reading(grammar, 1, found.first),
    reading(grammar, 2, found.second),
  ]

  lines.join("\n")
}

fn reading(grammar: Grammar, number: Int, shown: Tree) -> Text {
  lines = [
    with_tokens("  reading {number}", tree.grouping(grammar, shown)),
    "    by {cited(grammar, grammar.rules[shown[0]])}",
    "    {tree.text(grammar, shown)}",
  ]

  lines.join("\n")
}

fn with_tokens(heading: Str, tokens: Str) -> Text {
  if tokens.is_empty() { heading } else { "{heading}: {tokens}" }
}

fn cited(grammar: Grammar, rule: Rule) -> Text {
  "{grammar.rule_text(rule)} (grammar line {rule.line})"
}

fn place(span: Span) -> Text {
  match span.to - span.from {
    0 if span.from == 0 => "no tokens at the start"
    0 => "no tokens after token {span.to}"
    1 => "token {span.to}"
    else => "tokens {span.from + 1}-{span.to}"
  }
}

// Unlike `with_noun`, this writes no commas, to match every other number in a report.
fn counted(number: Int, noun: Str) -> Text {
  if number == 1 { "1 {noun}" } else { "{number} {noun}s" }
}
