import big { Nat }
import random
import ./model { Model, Shape, inputs_of_length, random_grammar }
import ./notation

fn counts_of(rules: Str, max_length: Size) -> Text {
  grammar = notation.read(rules)
  all = derive(Facts(grammar), max_length)
  List.filled_by(max_length + 1, length => "{all.count(length)}").join(" ")
}

test "well-known sequences come out" {
  expect counts_of(`s -> "(" s ")" s | %empty`, 10) == "1 0 1 0 2 0 5 0 14 0 42"
  expect counts_of(`s -> "a" s | "b" "b" s | %empty`, 8) == "1 1 2 3 5 8 13 21 34"
  expect counts_of(`s -> s s | "a"`, 101)
    .ends_with(" 896519947090131496687170070074100632420837521538745909320")
}

test "only the lengths that can use a cycle are infinite" {
  expect counts_of(`s -> "a" | "b" t | "c" "c" "c"  t -> t | "a"  unused -> unused | "a"`, 4)
    == "0 1 infinite 1 0"
}

test "a length's count is the total of the model's counts for its inputs" {
  grammar = random_grammar(each(Shape.all), each(0..400))
  all = derive(Facts(grammar), 4)
  for length in 0..=4 {
    var total: Nat? = Nat.zero()
    for tokens in inputs_of_length(length) {
      number = Model(grammar, tokens).number(model.whole_input(grammar, length))
      total = if total is some(before) and number is some(more) { before.add(more) } else { none }
    }

    expect "{all.count(length)}" == (total?.decimal() else "infinite")
    if total is none {
      endless = all.endless_input(length)
      expect endless.size == length
      expect model.count_parses(grammar, endless.map(token => token[..])) == "infinite"
    }
  }
}

test "the ranks give each input once for each of its parses" {
  shape = each(Shape.all)
  grammar = random_grammar(shape, each(0..400))
  all = derive(Facts(grammar), 4)
  for length in 0..=4 {
    :finite(count) = all.count(length) else continue

    // Some mixed grammars have millions of derivations of four tokens, too many to list.
    if shape == :mixed and count.bit_length() > 10 { continue }
    var drawn = Map<Text, Int>(), expected = Map<Text, Int>()
    for rank in 0..(count.to_u64() else panic("it's small")) {
      drawn.increment(all.input_at(length, Nat.from_u64(rank)).join(" "))
    }

    for tokens in inputs_of_length(length) {
      parses = model.count_parses(grammar, tokens).to_int() else panic("it's finite")
      if parses > 0 { expected[tokens.join(" ")] = parses }
    }

    expect drawn == expected
  }
}

test "unused rules add nothing to the forest, and don't change what a rank stands for" {
  grammar = random_grammar(each(Shape.all), each(0..200))
  trimmed = model.without_unused_rules(grammar)
  expect derive(Facts(grammar), 8).forest.nodes.map(node => (node.span, node.ways))
    == derive(Facts(trimmed), 8).forest.nodes.map(node => (node.span, node.ways))
}

// Returns ranks below the count that would collide if any of their bits were lost: the first, the
// last, a drawn one, and those that differ from the drawn one in a single bit.
fn telling_ranks(count: Nat, seed: Int) -> List<Nat> {
  var rng = random.new(seed)
  one = Nat.from_u64(1)
  drawn = draw.rank_below(edit rng, count)
  var ranks: List<Nat> = [drawn]
  _ = ranks.push_unique(Nat.zero())
  _ = ranks.push_unique(count.checked_sub(one) else panic("there's a derivation"))
  for bit in 0..count.bit_length() {
    flipped = if drawn.has_bit(bit) {
      drawn.checked_sub(one.shl(bit))
    } else {
      drawn.add(one.shl(bit))
    }

    if flipped is some(rank) and rank.compare(count) < 0 { _ = ranks.push_unique(rank) }
  }

  ranks
}

const json_example: [u8] = embed "../examples/json.bnf"

test "ranks of several words give different inputs of an unambiguous grammar" {
  grammar = notation.read(
    each(
      json_example.utf8_lossy(),
      `s -> "(" s ")" s | "x" s | %empty`,
      `s -> s digit | %empty  digit -> "0" | "1" | "2"`,
      `s -> t t t  t -> u u u u u  u -> d d d d d d d d d  d -> "0" | "1" | "2"`,
    )
  )
  all = derive(Facts(grammar), 135)
  :finite(count) = all.count(135) else panic("it has no cycle")
  expect count.bit_length() > 128

  ranks = telling_ranks(count, each(0..4))
  inputs = ranks.map(rank => all.input_at(135, rank))
  expect inputs.all(input => input.size == 135)
  expect Set.of(inputs).size == ranks.size
}

test "ranks give different trees of any grammar, at lengths whose counts outgrow a word" {
  var beyond_a_word = 0
  for seed in 0..200 {
    grammar = random_grammar(Shape.all[seed % 2], seed)
    all = derive(Facts(grammar), 40)
    :finite(count) = all.count(40) else continue
    if count.is_zero() { continue }
    if count.to_u64() is none { beyond_a_word += 1 }

    ranks = telling_ranks(count, seed)
    trees = ranks.map(rank => all.tree_at(40, rank))
    expect Set.of(trees).size == ranks.size
    for drawn in trees {
      input = tree.tokens_of(grammar, drawn)
      expect input.size == 40
      expect tree.is_valid(grammar, grammar.start, drawn, input.map(token => token[..]))
    }
  }

  expect beyond_a_word >= 20
}
