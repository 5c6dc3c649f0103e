#!/bin/sh
# Checks that the built program, $PROGRAM, is quick with large grammars. Each of these runs takes a
# small part of its time limit, unless the grammar's size is paid for at every token.
set -eu
. "$(dirname "$0")/helpers.sh"
examples=$(dirname "$0")/../examples

run_within 10 0 generate "$examples/c.bnf" --start ids --length 5001 -n 1 --seed 1
python3 -c 'print("id" + " , id" * 2500)' | cmp - out
grep -qF 'Derivations of length 5001: 1.' err
run_within 10 0 lengths "$examples/c.bnf" --start ids --up-to 5001
expect_line "length 5001: 1"

# Nor may a long input pay for the number of unused names, or of a used name's unused rules.
python3 -c '
print("list -> %empty | list \"x\"  items -> %empty | items item  item -> \"x\"")
for n in range(50000): print(f"item -> \"x\" n{n}  list -> list n{n}  n{n} -> n{n}")' > crowded
run_within 10 0 lengths crowded --up-to 300000
expect_line "length 300000: 1"
run_within 10 0 generate crowded --length 300000 -n 1
mv out sample
run_within 10 0 count crowded sample --start items
expect_line "line 1: 1 parse"

python3 -c 'print("[ " + "null , " * 19999 + "null ]")' > sample
for unused in 'old -> elements ","' 'array -> "[" elements "," dead  dead -> dead "x"'; do
  echo "$unused" | cat "$examples/json.bnf" - > json
  run_within 10 0 count json sample
  expect_line "line 1: 1 parse"
done

printf '%s\n' 'list -> "[" items "]"' 'items -> "x" | "x" "," items' 'old -> items ","' > lists
python3 -c 'print("[ " + "x , " * 7999 + "x ]")' > sample
run_within 10 0 count lists sample
expect_line "line 1: 1 parse"

python3 -c 'print("s -> w | s w  w ->", " | ".join(f"\"w{n}\"" for n in range(50000)))' > words
python3 -c '
for n in range(50000): print(*(f"w{(n * 7 + at) % 50000}" for at in range(10)))' > samples
run_within 30 0 count words samples
expect_line "Checked 50000 inputs: 50000 with one parse, 0 ambiguous, 0 with no parse."
run_within 30 0 cover words
grep -qxF "Checked 200000 inputs: 200000 with one parse, 0 ambiguous, 0 with no parse." err

# No token may pay for the alternatives that can't begin with it, whatever they do begin with. Nor
# may a sample with no parse pay for them, when its blamed token is looked up.
python3 -c '
for n in range(50000): print(*(f"w{(n * 7 + at) % 30000}" for at in range(10)))
print("w0 )\nw0 ?\n" * 200000, end="")' > samples
for alternative in '"w{0}"' '"w{0}" gap' 'gap "w{0}"' 'n{0}  n{0} -> "w{0}"'; do
  python3 -c '
import sys
print("s -> w | s w  gap -> %empty")
for n in range(30000): print("w ->", sys.argv[1].format(n))
print("w -> \"(\" s \")\"")' "$alternative" > words
  run_within 30 3 count words samples
  expect_line "Checked 450000 inputs: 50000 with one parse, 0 ambiguous, 400000 with no parse."
  expect_line 'line 449999: no parse: token 2, ")", can'"'"'t come here'
  expect_line 'line 450000: no parse: token 2, "?", isn'"'"'t in the grammar'
done
