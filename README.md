# parses

Counts exactly how many ways a grammar can parse an input, locates the ambiguity, and generates test
inputs of a chosen length. `stet build` builds it as tmp/main, and `stet release -o out/parses` makes
a release. The examples below call it `parses`.

## Grammars and samples

    # A comment.
    list -> list "," item | item
    item -> "x"
          | %empty

Tokens are in single or double quotes, and other words are names. The grammar starts at its first
name, or at `--start NAME`. Any context-free grammar will do, with left recursion, empty rules or
cycles. A sample is one line of tokens with spaces between them. A blank line is the empty input.

## Commands

`count GRAMMAR [SAMPLES]` counts each sample's parses, from a file or standard input. For an
ambiguous one, it shows the shortest span where two readings part ways, and a tree for each. If the
parses are infinite, it also shows the cycle of rules.

    $ echo 'n + n + n + n' | parses count examples/sums.bnf
    line 1: 5 parses
      shortest ambiguous span: sum over tokens 1-5: n + n + n
      reading 1: ‹n + n› + ‹n›
        by sum -> sum "+" sum (grammar line 2)
        (sum#1 (sum#1 (sum#2 "n") "+" (sum#2 "n")) "+" (sum#2 "n"))
      reading 2: ‹n› + ‹n + n›
        by sum -> sum "+" sum (grammar line 2)
        (sum#1 (sum#2 "n") "+" (sum#1 (sum#2 "n") "+" (sum#2 "n")))
    Checked 1 input: 0 with one parse, 1 ambiguous, 0 with no parse.

`rules GRAMMAR` lists the rules with the labels that trees use: `sum#2` is the second one for `sum`.

`spans GRAMMAR [SAMPLES]` counts each name's trees over every span, even those that no parse of the
whole sample uses.

    $ echo 'n + n +' | parses spans examples/sums.bnf
    line 1: 4 tokens
      sum over token 1: 1
      sum over token 3: 1
      sum over tokens 1-3: 1

`lengths GRAMMAR --up-to N` counts the derivations of each length.

    $ parses lengths examples/json.bnf --up-to 3
    length 0: 0
    length 1: 5
    length 2: 2
    length 3: 5

`generate GRAMMAR --length N [-n COUNT] [--seed N]` draws evenly among the derivations of one length,
and checks each input for ambiguity. The inputs go to standard output, ready to use as samples, and
the report goes to standard error.

    $ parses generate examples/json.bnf --length 9 -n 3 --seed 1
    Derivations of length 9: 1722. Drawing with --seed 1.
    [ [ null ] , string , true ]
    [ true , false , true , string ]
    [ null , [ null ] , false ]
    Checked 3 inputs: 3 with one parse, 0 ambiguous, 0 with no parse.
    This doesn't prove that the grammar is unambiguous: other inputs may have several parses.

Take that last line seriously. examples/statements.bnf has a dangling `else`. With
`-n 1000 --seed 1`, no input of length 20 shows it, and 100 of length 21 do. So try several lengths.

| Exit code | Meaning |
|-|-|
| 0 | No ambiguity was found in what was tried |
| 1 | An ambiguity was found |
| 2 | The command line is wrong, or a file can't be read or understood |
| 3 | No ambiguity was found, but a sample has no parse, or no input has the length to generate |

## Size

There are no limits but time and memory. At worst, both grow with the cube of a sample's length, and
with the square of the length to count or generate. Long counts add to the time.

| Run | Time | Memory |
|-|-|-|
| `count`, a JSON array of 1,000,000 tokens | 1.4 s | 800 MB |
| `count`, a sum of 1,001 tokens, whose count has 297 digits | 4 s | 330 MB |
| `count`, a sum of 2,001 tokens | 60 s | 2.3 GB |
| `generate`, examples/statements.bnf at length 1,000 | 0.4 s | 30 MB |
| `generate`, the same at length 5,000 | 50 s | 640 MB |

## What's proved, checked and tested

Trees are counted in a packed forest, which shares their common parts (src/forest.stet).

**Proved**
- A number that's counted for a forest is exactly how many trees it holds, so a forest with endless
  trees never gets one. Building the right forest for a grammar is only tested, and so is saying
  "infinite" only when that's true.
- The check on a tree accepts it exactly when its rules derive the given tokens.
- A summary with no ambiguous input ends by saying that it's no proof. Printing it is only tested.

**Checked on every call**
- The two trees of an ambiguity differ, and both pass that check for the span that's shown. It's
  proved that no ambiguous or infinite verdict skips this. Printing the trees is only tested.
- A generated input has the length that was asked for, and parses.

**Tested** against a slow model, on hundreds of small random grammars and every input of up to four
tokens: the counts for samples, spans and lengths, which of them are infinite, the cycles, that the
span is the shortest, and that each derivation has exactly one of the ranks that are drawn from.
That ranks are drawn evenly is tested statistically. Large counts are compared with the Catalan
numbers. Reading grammars, the reports' wording and the exit codes are tested by examples.
