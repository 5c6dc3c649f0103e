# parses

This command is for people who write grammars, and need to know when one text has several readings.
You give it a grammar and some sample inputs. It counts exactly how many ways each sample parses, and
shows where two readings part ways. It can also generate test inputs, and check those.

## Counting a sample's parses

Run `stet build` at the top of the checkout. That writes the program to tmp/main, which all the
examples here call. To make a release named `parses`, run `stet release -o out/parses`.

The grammar in examples/sums.bnf doesn't say which way a sum groups.

    $ cat examples/sums.bnf
    # Nothing says which way a sum groups.
    sum -> sum "+" sum | "n"

So `count` finds several parses for a longer sum, and exits with 1.

    $ echo 'n + n + n + n' | tmp/main count examples/sums.bnf
    line 1: 5 parses
      shortest ambiguous span: sum over tokens 1-5: n + n + n
      reading 1: ‹n + n› + ‹n›
        by sum -> sum "+" sum (grammar line 2)
        (sum#1 (sum#1 (sum#2 "n") "+" (sum#2 "n")) "+" (sum#2 "n"))
      reading 2: ‹n› + ‹n + n›
        by sum -> sum "+" sum (grammar line 2)
        (sum#1 (sum#2 "n") "+" (sum#1 (sum#2 "n") "+" (sum#2 "n")))
    Checked 1 input: 0 with one parse, 1 ambiguous, 0 with no parse.

The report shows the shortest run of tokens, or span, that has two readings. The marks ‹ and › show
how each reading groups those tokens, and below that are its top rule and its whole tree. In a tree,
`sum#2` means the second rule for `sum`.

`count GRAMMAR [SAMPLES]` reads the samples from a file, or else from standard input. If a cycle of
rules gives a sample endless parses, it calls them infinite, and also shows the cycle.

For a sample with no parse, it blames the first token at which the sample stops being the beginning
of a valid input. It says that "the input ends too soon" if adding tokens could give a parse. If the
starting name matches nothing, it says just that, for every sample.

Samples that pass never prove that a grammar is unambiguous. To look further, try `generate` and
`cover`, which are described below.

## Grammars and samples

A grammar's file looks like this.

    # A comment.
    list -> list "," item | item
    item -> "x"
          | %empty

A grammar is plain BNF, with no `*`, `+`, `?` or precedence. Tokens are in single or double quotes,
and other words are names. The grammar starts at its first name, or at `--start NAME`. Any
context-free grammar will do, with left recursion, empty rules or cycles. A sample is one line of
tokens with spaces between them. A blank line is the empty input.

A name matches nothing if it has no tree for any input, not even the empty one, as when its base case
is forgotten. Every command first warns about each such name on standard error, used or not, with the
line of its first rule. A warning doesn't change the exit code.

    parses: warning: items matches nothing (grammar line 2)

## The other commands

### Listing the rules

`rules GRAMMAR` lists the rules with the labels that trees use.

    $ tmp/main rules examples/sums.bnf
    sum#1, line 2: sum -> sum "+" sum
    sum#2, line 2: sum -> "n"

### Counting every span

`spans GRAMMAR [SAMPLES]` counts each name's trees over every span, even those that no parse of the
whole sample uses.

    $ echo 'n + n +' | tmp/main spans examples/sums.bnf
    line 1: 4 tokens
      sum over token 1: 1
      sum over token 3: 1
      sum over tokens 1-3: 1

### Counting by length

`lengths GRAMMAR --up-to N` counts the derivations of each length. A derivation is a parse tree, so
an ambiguous input counts once for each of its parses.

    $ tmp/main lengths examples/json.bnf --up-to 3
    length 0: 0
    length 1: 5
    length 2: 2
    length 3: 5

### Generating inputs of one length

`generate GRAMMAR --length N [-n COUNT] [--seed N]` draws evenly among the derivations of one length,
and checks each input for ambiguity. It draws 10 inputs by default, and picks a seed and prints it if
you give none. The inputs go to standard output, ready to use as samples, and the report goes to
standard error.

    $ tmp/main generate examples/json.bnf --length 9 -n 3 --seed 1
    Derivations of length 9: 1722. Drawing with --seed 1.
    [ [ null ] , string , true ]
    [ true , false , true , string ]
    [ null , [ null ] , false ]
    Checked 3 inputs: 3 with one parse, 0 ambiguous, 0 with no parse.
    This doesn't prove that the grammar is unambiguous: other inputs may have several parses.

Take that last line seriously. examples/statements.bnf has a dangling `else`. With
`-n 1000 --seed 1`, no input of length 20 shows it, and 100 of length 21 do. So try several lengths.

### Covering every nesting of rules

`cover GRAMMAR [--depth N]` tries every rule inside every other, and lists each problem once. A chain
is a rule, then a rule for one of the names in it, and so on, with each place counted separately. Its
depth is its number of rules, and it's usable if a valid input's tree has it. For each usable chain
of depth 1 to N, which is 3 by default, `cover` takes the first valid input that has it. Shorter
inputs come first, and then tokens rank by where they first appear in the grammar's rules. The inputs
go to standard output, each once and in that order, and the report goes to standard error.

    $ tmp/main cover examples/sums.bnf
    n
    n + n
    n + n + n
    n + n + n + n
    Chains to depth 3: 14.
    cause 1: sum#1 (2 inputs)
    line 3: 2 parses
      shortest ambiguous span: sum over tokens 1-5: n + n + n
      reading 1: ‹n + n› + ‹n›
        by sum -> sum "+" sum (grammar line 2)
        (sum#1 (sum#1 (sum#2 "n") "+" (sum#2 "n")) "+" (sum#2 "n"))
      reading 2: ‹n› + ‹n + n›
        by sum -> sum "+" sum (grammar line 2)
        (sum#1 (sum#2 "n") "+" (sum#1 (sum#2 "n") "+" (sum#2 "n")))
    Checked 4 inputs: 2 with one parse, 2 ambiguous, 0 with no parse.

An ambiguous input's cause is the set of rules that can be at the top of a tree for the name and span
that `count` shows. Only the first input of each cause is reported. Before the causes comes a line
for each rule that no valid input uses, which doesn't change the exit code.

One ambiguity can hide another, since an input only counts under its shortest ambiguous span. With
`sum -> sum "+" sum | "n" | "n"`, every input is blamed on the repeated `"n"`, and none on the `+`.
Two problems with the same top rules also share a cause. So run it again after each fix. A clean run
is still no proof: an ambiguity may need a deeper chain, or other tokens than the first.

## Running it in a build

The exit code says what was found.

| Exit code | Meaning |
|-|-|
| 0 | No ambiguity was found in what was tried |
| 1 | An ambiguity was found |
| 2 | The command line is wrong, a file can't be read or understood, or there's nothing to check |
| 3 | No ambiguity was found, but a sample has no parse, or there's no input to generate or cover |
| 101, 102 | Standard output couldn't be written, the program met a bug, or memory ran out |

With `--max-tokens N`, `count` and `spans` skip each sample that has more than N tokens, without
parsing it. The exit code, and the numbers after "Checked", come from the other samples.

    $ printf 'n\nn + n + n + n\n' | tmp/main count examples/sums.bnf --max-tokens 5
    line 1: 1 parse
    line 2: skipped: 7 tokens, over the limit of 5
    Skipped 1 input.
    Checked 1 input: 1 with one parse, 0 ambiguous, 0 with no parse.
    This doesn't prove that the grammar is unambiguous: other inputs may have several parses.

`count` and `spans` refuse samples with no lines at all, `generate` refuses `-n 0`, and `cover`
refuses `--depth 0`. So `generate … | count` fails if `generate` draws nothing. A run in which
`--max-tokens` skips every sample has checked nothing either, so it too exits with 2.

`count` and `spans` write out each report before they parse the next sample, and `generate` each input
before it draws the next, also to a file or a pipe. So if a time limit stops `count` or `spans`, the
first sample with no report is the one that it was working on. `cover` writes all of its inputs first,
and its causes only once it has checked them all.

## Time and memory

There are no limits but time and memory. At worst, both grow with the square of the length for
`lengths`, and with the cube of an input's length for the other commands. That includes `generate`
and `cover`, which parse each input that they print. Long counts add to both.

A rule that no valid input uses, from the starting name, is only paid for when the grammar is loaded,
and adds nothing to the cost of a long input. The exception is `spans`, which counts every name.

The cost of `cover` grows exponentially with the depth. Each level multiplies the chains by about the
number of rules that can go directly inside a rule, over all of its places. That's 5 for
examples/c.bnf, but about 80 for `e -> e "+" e | e "*" e | …` with 40 operators. All the inputs are
held in memory, to be sorted.

| Run | Time | Memory |
|-|-|-|
| `count`, a JSON array of 1,000,000 tokens | 1.4 s | 800 MB |
| `count`, one of 16,001 tokens, if the grammar allows a trailing comma | 6 s | 7.4 GB |
| `count`, a sum of 1,001 tokens, whose count has 297 digits | 4 s | 330 MB |
| `count`, a sum of 2,001 tokens | 60 s | 2.3 GB |
| `count`, 8,000 `else if`s in a row, with examples/statements.bnf | 9 s | 7.4 GB |
| `count`, 50,000 samples of ten words, with 50,000 words as one name's alternatives | 1.4 s | 170 MB |
| `count --max-tokens 100`, skipping a sum of 50,000,001 tokens | 0.7 s | 860 MB |
| `generate`, examples/statements.bnf at length 1,000 | 0.4 s | 30 MB |
| `generate`, the same at length 5,000 | 50 s | 640 MB |
| `generate`, ten sums of 1,001 tokens | 45 s | 330 MB |
| `cover`, examples/c.bnf, with 211 rules: 3,205 inputs | 0.04 s | 13 MB |
| `cover`, the same at depth 5: 85,166 inputs | 2 s | 30 MB |
| `cover`, the same at depth 7: 2,747,808 inputs | 80 s | 1.1 GB |
| `cover`, one name with 35 binary operators and 15 other rules: 135,196 inputs | 3 s | 30 MB |
| `cover`, a list of those 50,000 words: 200,000 inputs | 1.6 s | 210 MB |

Some things cost more than you might expect:
- A right-recursive list, such as `items -> item | item "," items`, grows with the square of its
  length if what continues it may also follow it, as a trailing comma does. Write
  `items -> item | items "," item`, and it stays as cheap as the first row.
- A long `else if` chain costs as much as such a list, since an `else` may also follow a statement.
- The trees that are shown or drawn are built in full, and never abbreviated. Empty rules can make
  one huge, however short its input is. With `a -> b b`, `b -> c c` and so on down to `%empty`, 24
  levels take 1.5 GB. Write such a name's one empty tree directly, as `a -> %empty`.
- Names that are nested tens of thousands deep are slow, even for one token. With `n0 -> n1`,
  `n1 -> n2` and so on, 20,000 levels take 25 s, and 50,000 take minutes.
- `generate` can take minutes to say that a large length has no input, since it first counts every
  shorter length. For examples/sums.bnf, that's 15 s at length 8,000, and about 4 minutes at 16,000.
- Only `count` and `cover` are quick with a long word list. With 50,000 words, `spans` takes 10 ms for
  each token, and `generate` 1 ms. Alternatives that begin with the same token are all tried wherever
  it comes, so write `w -> "the" noun`, and not `w -> "the" "cat" | "the" "dog" | …`. Memory grows
  with the square of the number of words, to 2.5 GB for 200,000.

## What's proved, checked and tested

In short, the counts are proved exact, and the two trees that show an ambiguity are checked on every
call. It's only tested that the span that's shown is the shortest, and that draws are even. To check
all of this, run `stet prove --thorough`, and then `stet test --thorough --scripts`.

The proofs start from the grammar, tokens and options as they were read. Unless a rule below says
"prints", they stop before the answer is put into words. So reading, wording and exit codes are only
tested, even that an ambiguity gives exit code 1. No proof says that a run finishes, fits in memory,
or doesn't crash.

### Proved

These rules are proved for any grammar and input.
- A sample's verdict is right: no parse, one parse, exactly so many, or infinitely many. So endless
  parses never get a number, and nothing else is called infinite.
- The reason for "no parse" is true. Some valid input begins with the tokens before a blamed one, and
  none begins with those and that token. If the input ends too soon, a longer one that begins with
  it parses. The starting name is blamed exactly when it matches nothing.
- Each row of `spans` has the exact count, and no name that matches a span is left out. The table
  comes with an ambiguity exactly when some row's count isn't 1.
- `count` and `spans` skip a sample, and don't parse it, exactly when it has more tokens than
  `--max-tokens`. For any other, each prints the same report as without the option.
- A length's count is its exact number of derivations, or infinite if there are endlessly many.
- `generate` picks a derivation by number, and each derivation of the chosen length has exactly one
  number. That the numbers are drawn evenly is only tested.
- A name is found to match nothing exactly when it has no tree for any input.
- Every usable chain up to the depth is in a tree of one of `cover`'s inputs, and no shorter valid
  input has it.
- `cover` finds a rule unused exactly when no valid input's tree has it.
- Each of `cover`'s ambiguous inputs is counted under exactly one cause, and no other input is. The
  causes' counts add up to the summary's number of ambiguous inputs. That it's the right cause is only
  tested.
- Whenever `count`, `generate` or `cover` passes, it prints the warning that this is no proof. `spans`
  and `lengths` have no such warning.
- `count`, `spans`, `generate` and `cover` never pass without having checked at least one input.
- Whatever has been printed to standard output is flushed before the next parse or draw begins.
- `count`, `lengths`, `generate` and `cover` build no part of a tree for a rule that no valid input
  uses. That such rules cost nothing else for a long input is only tested.

Trees are counted in a packed forest, which shares their common parts (src/forest.stet). The claims
on counts don't take the forest on trust. They use src/meaning.stet, which defines a tree as a
leftmost derivation, and a count as the number of different ones. src/faithful.stet says what a
forest has to contain for the two to agree, src/nesting.stet says when a tree has a chain, and
src/proofs/ has the reasons.

### Checked on every call

The program checks these as it runs, and stops if a check fails.
- Every ambiguous or infinite verdict comes with two trees, which differ, and are both valid for the
  span that's shown. The check itself is proved to accept exactly the valid trees.
- A generated input has the length that was asked for, and parses. Each of `cover`'s inputs parses.
- The example for an infinite length has that length, and infinitely many parses.

### Only tested

- The ambiguous span that's shown, the breaking of ties and the cycle that's shown are compared with a
  slow model. That's done on hundreds of random grammars of up to six names, and every input of up to
  four tokens.
- On random grammars, `cover`'s inputs of up to five tokens are compared with a search through every
  input. That tests which of the shortest it takes, that it prints no others, and their order.
- The number of chains, and the rules that make up a cause, are compared with the model.
- Tests check a blamed token's printed number, and whether it "can't come here" or "isn't in the
  grammar".
- Reports on random grammars are read back, and checked against the text of the grammar and the
  sample. That tests that the two trees still differ and are valid once printed.
- The evenness of `generate`'s draws is tested statistically. Turning a derivation into tokens is only
  tested too.
- Tests check that every line of the samples is read, numbered and split into tokens correctly, also
  when its bytes arrive in pieces. They check the summary's numbers, which leave out skipped samples.
- Scripts check that a killed run has left its reports in a file or a pipe, that word lists are quick,
  and that the examples on this page print what's shown.
- The reading of grammars and options, the reports' wording and the exit codes are mostly tested by
  examples.

The proved counts are tested too, in case a definition is wrong: against the model, on those
grammars and on ones with 48 names and over 128 tokens, and against the Catalan numbers. The
numbering of derivations is tested at counts beyond 2^128. The reasons for "no parse", and the warnings
about names that match nothing, are compared with the model too.
