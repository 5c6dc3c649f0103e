#!/bin/sh
# Runs long, deep and very ambiguous inputs through the built program, $PROGRAM. Python supplies the
# inputs, and the expected counts from their closed forms.
set -eu
. "$(dirname "$0")/helpers.sh"

catalan() { python3 -c "import math; print(math.comb(2 * $1, $1) // ($1 + 1))"; }

echo 'sum -> sum "+" sum | "n"' > sums
python3 -c 'print("n" + " + n" * 300)' > sample
run 1 count sums sample
expect_line "line 1: $(catalan 300) parses"
run 1 spans sums sample
expect_line "  sum over tokens 3-601: $(catalan 299)"

# This would never finish if the long sample were parsed.
python3 -c 'print("n" + " + n" * 1000000); print("n")' > sample
for command in count spans; do
  run 0 "$command" sums sample --max-tokens 100
  expect_line "line 1: skipped: 2000001 tokens, over the limit of 100"
done

echo 'list -> "x" | "x" "," list' > lists
python3 -c 'print("x" + " , x" * 200000)' > sample
run 0 count lists sample
expect_line "line 1: 1 parse"

# Both readings are 100,000 levels deep.
echo 's -> nest | nest  nest -> "(" nest ")" | %empty' > nests
python3 -c 'print("( " * 100000 + ") " * 100000)' > sample
run 1 count nests sample
expect_line "line 1: 2 parses"

# The token to blame is 100,000 levels deep. The parser has to stop there, since its rule can't be
# finished, though the next 100,000 tokens would fit that rule.
echo 's -> "(" s ")" | "n" | "[" s never  never -> never' > unfinished
python3 -c 'print("( " * 100000 + "[ " + "( " * 100000)' > sample
run 3 count unfinished sample
expect_line 'line 1: no parse: token 100001, "[", can'"'"'t come here'

# Whether the first name matches anything depends on the last, 100,000 names away.
python3 -c 'for n in range(100000): print(f"n{n} -> n{n + 1}")' > chain
cp chain broken
echo 'n100000 -> "x"' >> chain
echo 'n100000 -> n0' >> broken
run 0 rules chain
[ ! -s err ]
run 0 rules broken
[ "$(grep -c 'matches nothing' err)" -eq 100001 ]

echo 's -> "(" s ")" s | %empty' > brackets
run 0 lengths brackets --up-to 2000
expect_line "length 2000: $(catalan 1000)"

# What's generated can be read back as samples.
run 0 generate brackets --length 1000 --count 20 --seed 1
mv out sample
[ "$(sort -u sample | awk 'NF == 1000' | wc -l)" -eq 20 ]
run 0 count brackets sample
expect_line "Checked 20 inputs: 20 with one parse, 0 ambiguous, 0 with no parse."

# With 40 operators, there are 41 rules, 80 places, and 41 * (1 + 80 + 80 * 80) chains. They give
# every sequence of up to three operators, and each operator or pair of them is a cause.
python3 -c 'print("e -> \"n\"", *(f"| e \"op{n}\" e" for n in range(40)))' > operators
run 1 cover operators
grep -qxF "Chains to depth 3: $((41 * (1 + 80 + 80 * 80)))." err
[ "$(sort -u out | wc -l)" -eq $((1 + 40 + 40 * 40 + 40 * 40 * 40)) ]
[ "$(grep -c '^cause ' err)" -eq $((40 + 40 * 39 / 2)) ]

# The one input is empty, and its tree has 2^100 leaves.
python3 -c 'for n in range(100): print(f"n{n} -> n{n + 1} n{n + 1}")' > doubling
echo 'n100 -> %empty' >> doubling
run 0 cover doubling
expect_line ""
