# parses

Counts exactly how many ways a grammar can parse an input, locates the ambiguity, and generates test
inputs of a chosen length.
