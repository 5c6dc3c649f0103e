# Notes

## Open questions about the spec
None.

## Rules that must always hold
1. A count is the exact number of parse trees, however large it is.
2. Endless parses are called infinite, and are never given a number.
3. Every ambiguity that's reported comes with two different valid trees for the same tokens.
4. The span that's shown is the shortest one where two readings of the input part ways.
5. A generated input has the length that I asked for, and every derivation of that length is
   equally likely.
6. I'm never told that my grammar is unambiguous because some inputs passed.
7. `count`, `spans`, `generate` and `cover` never exit with 0 without having checked an input.
8. I'm warned about a name exactly when it matches nothing.
9. When I'm told where a sample is stuck, some valid input begins with the tokens before that point,
   and none begins with those and the blamed token. If it "ends too soon", some longer input parses.
10. Every usable chain up to the depth is in a tree of some input that `cover` prints, and no shorter
    input has it.
11. `cover` calls a rule unused exactly when no valid input's tree has it.
12. Every ambiguous input that `cover` prints is counted under exactly one cause.
13. With `--max-tokens N`, a sample is skipped exactly when it has more than N tokens.
14. Every other sample gets the same report as it would without the option.
15. The answer never depends on how the samples' bytes arrive.
16. A stopped run has written out its report on every sample before the one it was working on.
17. Except in `spans`, rules that no valid input uses don't make long inputs cost more.

## Other rules
- Grammars are plain BNF, with no `*`, `+`, `?` or precedence.
- A cycle makes infinite only the inputs and lengths that can use it. `generate` refuses such a
  length, and shows the cycle.
- Trees are always shown whole, never abbreviated. The cost of that, and of long right-recursive
  lists with a trailing comma, is accepted, so long as README.md gives both limits and the workaround.
- So are the costs of a long `else if` chain, of names nested tens of thousands deep, and of
  `generate` at a large length with no input, so long as README.md gives them.
- A rule that no valid input uses has no say in which two trees or which cycle is shown, except in
  `spans`, or in what a seed draws.
- In grammars and samples, a line ends with LF or CR LF. A CR anywhere else is an error.
- A name is ASCII letters, digits and `_`. One with no rule is an error, and isn't taken for a token.
- A token can't be empty, start with a byte-order mark, or contain a space or a control character.
  In one, a backslash escapes a quote or a backslash.
- A rule runs until the next `name ->`, across lines. Defining a name again adds alternatives.
- A blank alternative is an error, since it's usually a stray `|`.
- An alternative that's written twice gives two different trees.
- A name that matches something gets no warning, even if it's never used.
- Warnings come as soon as the grammar is read, so also before a refusal of `--start`. An `-n` or a
  `--depth` below 1 is refused before that, with no warnings.
- Samples have no comments or quoting, so `#` is a token like any other.
- Samples that hold just a byte-order mark have no lines, like an empty file.
- The N of `--max-tokens` has no sign. It may be far beyond a machine word, up to 5,000 digits.
- If every sample is skipped, standard output is as usual, with `count`'s summary of 0 inputs. The
  refusal comes after it, on standard error.
- A line that isn't UTF-8, or has a stray CR, is an error even if it's long enough to be skipped.
- A blamed token "isn't in the grammar" only if no rule has it, even one that can't be finished.
- `count` only shows a span that some parse of the whole sample uses. Among the shortest it takes
  the leftmost, and then the first name in the grammar whose readings part ways at the top.
- A sample shows one ambiguous span, and one cycle if it's infinite, however many it has.
- `spans` leaves out counts of 0, and shows two trees for the shortest span that has several, but no
  cycle. It doesn't judge the whole sample, so it never exits with 3.
- `lengths` counts derivations and not distinct inputs. It shows an input, its cycle and two trees
  for the first infinite length, and then exits with 1, as `generate` does for such a length.
- `generate` draws 10 inputs by default. Draws are independent, so an input may repeat, and one with
  k parses is k times as likely as one with a single parse.
- Without `--seed`, `generate` picks a seed and prints it.
- `cover` ranks a token by its first place in any rule, even an unused one, whatever `--start` says.
- The number of chains is exact, however large it is. Chains that share an input each count.
- A cause is just a set of rules, so two different ambiguities with the same top rules share one.
