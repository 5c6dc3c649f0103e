# Reviews

## 2027-01-08, at c263701

I found no wrong count, tree, span or draw. There are two bugs of cost, and a tiny one in reading.

**Tried**
- About 7,400 random grammars, with cycles, empty rules and any start, against a separate brute-force
  model, on every input of up to six tokens. That compared counts, rows of `spans`, the span and trees
  that `count` shows, skips, lengths, how often each input is drawn, and `cover`'s inputs, chains,
  unused rules and causes. All agreed.
- Odd text in grammars and samples, line endings, links, pipes, a full disk, the edges of
  `--max-tokens`, and `cover` piped into `count`.
- A million tokens, 300,000 samples, a count of 2^100000, and grammars of up to 20,000 rules.

### Bugs, worst first

**1. `generate` and `lengths` take gigabytes for a simple name in a larger grammar.**

    parses generate examples/c.bnf --start ids --length 5001 -n 1 --seed 1

- Right: `id , id , …` at once, since `ids -> "id" | ids "," "id"` uses no other name and has one
  derivation of that length. With that line alone as the grammar, it takes under 0.1 s and 13 MB,
  even at length 10,001.
- Seen: the same input, after 40 s and 10.5 GB. `lengths --up-to 5001` costs the same. At length
  10,001, I stopped it when it passed 11 GB.

**2. A rule that nothing uses makes `count` take gigabytes.**

    (cat examples/json.bnf; echo 'old -> elements ","') > old.bnf
    python3 -c 'print("[ " + "null , " * 7999 + "null ]")' | parses count old.bnf

- Right: `1 parse` in under 0.1 s and 14 MB, as without that rule. README.md's limit on lists applies
  if a comma may follow the list, and here it does so in no valid input.
- Seen: `1 parse`, after 7 s and 7.4 GB.

**3. Samples that are just a byte-order mark pass, if the mark arrives in pieces.** Few will meet this.

    (printf '\357'; sleep 0.2; printf '\273\277') | parses count examples/statements.bnf

- Right: `there are no samples to check` and exit code 2, as when it arrives whole. NOTES.md says that
  such samples have no lines.
- Seen: `line 1: 1 parse` and exit code 0. `spans` passes too.

### For the owner to decide

README.md or NOTES.md allows each of these, but they could hurt a user.

- **Skipping every sample breaks the build.** `n + n + n` with `--max-tokens 3` exits with 2, though the
  ticket says that skipping shouldn't. That's the open question in NOTES.md. The guard is also easy to
  lose: with examples/statements.bnf, a skipped sample and one stray blank line exit with 0.
- **`spans` and `lengths` exit with 0, and never say that this is no proof.** On examples/sums.bnf,
  `spans` passes the nonsense `x y`. `lengths --up-to 5` passes too, though its two derivations of
  length 5 are the same input. Neither command is safe as a build's check.
- **`cover` can miss a two-token ambiguity at any depth.** It passes
  `s -> a a | b b  a -> "p"  b -> "q" | "k"  a -> "k"` at depth 100, though `k k` has two parses.
- **The accepted cost of right-recursive lists also falls on `else if` chains,** where README.md's
  workaround doesn't readily apply. With examples/statements.bnf, 8,000 of `if ( id ) { } else` and
  then `{ }` take 8 s and 7.4 GB.
