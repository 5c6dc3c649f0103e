# Notes

## Open questions about the spec
- **Which grammar notation?** The spec names none. This reads plain BNF, with no `*`, `+`, `?` or
  precedence, since the count for those depends on how a parser generator expands them.
- **Is a cycle infinite for the whole grammar, or only for some inputs?** Only for the inputs and
  lengths whose parses can pass through it. Any other input still gets its exact count.
- **What does an even draw mean among infinitely many derivations?** Nothing, so `generate` refuses
  such a length and shows the cycle.

## Rules that must always hold
1. A count is the exact number of parse trees, however large it is.
2. Endless parses are called infinite, and are never given a number.
3. Every ambiguity that's reported comes with two different valid trees for the same tokens.
4. The span that's shown is the shortest one where two readings of the input part ways.
5. A generated input has the length that I asked for, and every derivation of that length is
   equally likely.
6. I'm never told that my grammar is unambiguous because some inputs passed.
