# Notes

## Rules that must always hold
1. A count is the exact number of parse trees, however large it is.
2. Endless parses are called infinite, and are never given a number.
3. Every ambiguity that's reported comes with two different valid trees for the same tokens.
4. The span that's shown is the shortest one where two readings of the input part ways.
5. A generated input has the length that I asked for, and every derivation of that length is
   equally likely.
6. I'm never told that my grammar is unambiguous because some inputs passed.
7. `count`, `spans`, `generate` and `cover` never exit with 0 without having checked an input.
8. I'm warned about a name exactly when it matches nothing.
9. When I'm told where a sample is stuck, some valid input begins with the tokens before that point,
   and none begins with those and the blamed token. If it "ends too soon", some longer input parses.
10. Every usable chain up to the depth is in a tree of some input that `cover` prints, and no shorter
    input has it.
11. `cover` calls a rule unused exactly when no valid input's tree has it.
12. Every ambiguous input that `cover` prints is counted under exactly one cause.
13. With `--max-tokens N`, a sample is skipped exactly when it has more than N tokens, and every other
    sample gets the same report as it would without the option.
14. The answer never depends on how the samples' bytes arrive.
15. A stopped run has written out its report on every sample before the one it was working on.
16. Except in `spans`, rules that no valid input uses don't make long inputs cost more.

## Other rules
These are the ones that neither SPEC.md nor README.md gives.

**Files**
- In grammars and samples, a line ends with LF or CR LF. A CR anywhere else is an error, and so is a
  line that isn't UTF-8, even in a sample that `--max-tokens` would skip.
- A byte-order mark at the start of a file is dropped, so samples that hold just that have no lines.
- A name is ASCII letters, digits and `_`. One with no rule is an error, and isn't taken for a token.
- A grammar's token can't be empty, start with a byte-order mark, or contain a space or a control
  character. In one, a backslash escapes a quote or a backslash.
- A rule runs until the next `name ->`, across lines. Defining a name again adds alternatives.
- A blank alternative is an error, since it's usually a stray `|`.
- An alternative that's written twice gives two different trees.
- Samples have no comments or quoting, so `#` is a token like any other.

**Options and refusals**
- A wrong option, such as an `-n` or a `--depth` below 1, is refused before the grammar is read, and so
  with no warnings. A `--start` that has no rule is refused after the warnings.
- The N of `--max-tokens` has no sign. It may be far beyond a machine word, up to 5,000 digits.
- The refusal of a run that skips every sample comes last, after `count`'s summary of 0 inputs.

**Reports**
- `count` only shows a span that some parse of the whole sample uses. Among the shortest it takes
  the leftmost, and then the first name in the grammar whose readings part ways at the top.
- A sample shows one ambiguous span, and one cycle if it's infinite, however many it has.
- `spans` leaves out counts of 0, and shows two trees for the shortest span that has several, but no
  cycle. It doesn't judge the whole sample, so it never exits with 3.
- A cycle makes infinite only the inputs and lengths that can use it. For the first such length,
  `lengths` shows an input, its cycle and two trees, and exits with 1. `generate` does the same for
  such a length, and draws nothing.
- Draws are independent, so an input may repeat, and one with k parses is k times as likely as one
  with a single parse.
- The number of chains is exact, however large it is. Chains that share an input each count.
- A rule that no valid input uses has no say in what a seed draws or, except in `spans`, in which two
  trees or which cycle is shown. But its tokens still count: they have their ranks in `cover`, whatever
  `--start` says, and a blamed token "isn't in the grammar" only if no rule at all has it.

**Costs**
- These costs are accepted, so long as README.md gives them, with any workaround: trees that are shown
  whole, long right-recursive lists with a trailing comma, long `else if` chains, names nested tens of
  thousands deep, and `generate` at a large length with no input.
