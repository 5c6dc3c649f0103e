# Reviews

## 2027-01-08, at c263701

I found no wrong count, tree, span or draw. There are two bugs of cost, and a tiny one in reading.

**Tried**
- About 7,400 random grammars, with cycles, empty rules and any start, against a separate brute-force
  model, on every input of up to six tokens. That compared counts, rows of `spans`, the span and trees
  that `count` shows, skips, lengths, how often each input is drawn, and `cover`'s inputs, chains,
  unused rules and causes. All agreed.
- Odd text in grammars and samples, line endings, links, pipes, a full disk, the edges of
  `--max-tokens`, and `cover` piped into `count`.
- A million tokens, 300,000 samples, a count of 2^100000, and grammars of up to 20,000 rules.

### Bugs, worst first

**1. `generate` and `lengths` take gigabytes for a simple name in a larger grammar.**

    parses generate examples/c.bnf --start ids --length 5001 -n 1 --seed 1

- Right: `id , id , …` at once, since `ids -> "id" | ids "," "id"` uses no other name and has one
  derivation of that length. With that line alone as the grammar, it takes under 0.1 s and 13 MB,
  even at length 10,001.
- Seen: the same input, after 40 s and 10.5 GB. `lengths --up-to 5001` costs the same. At length
  10,001, I stopped it when it passed 11 GB.

**2. A rule that nothing uses makes `count` take gigabytes.**

    (cat examples/json.bnf; echo 'old -> elements ","') > old.bnf
    python3 -c 'print("[ " + "null , " * 7999 + "null ]")' | parses count old.bnf

- Right: `1 parse` in under 0.1 s and 14 MB, as without that rule. README.md's limit on lists applies
  if a comma may follow the list, and here it does so in no valid input.
- Seen: `1 parse`, after 7 s and 7.4 GB.

**3. Samples that are just a byte-order mark pass, if the mark arrives in pieces.** Few will meet this.

    (printf '\357'; sleep 0.2; printf '\273\277') | parses count examples/statements.bnf

- Right: `there are no samples to check` and exit code 2, as when it arrives whole. NOTES.md says that
  such samples have no lines.
- Seen: `line 1: 1 parse` and exit code 0. `spans` passes too.

### For the owner to decide

README.md or NOTES.md allows each of these, but they could hurt a user.

- **Skipping every sample breaks the build.** `n + n + n` with `--max-tokens 3` exits with 2, though the
  ticket says that skipping shouldn't. That's the open question in NOTES.md. The guard is also easy to
  lose: with examples/statements.bnf, a skipped sample and one stray blank line exit with 0.
- **`spans` and `lengths` exit with 0, and never say that this is no proof.** On examples/sums.bnf,
  `spans` passes the nonsense `x y`. `lengths --up-to 5` passes too, though its two derivations of
  length 5 are the same input. Neither command is safe as a build's check.
- **`cover` can miss a two-token ambiguity at any depth.** It passes
  `s -> a a | b b  a -> "p"  b -> "q" | "k"  a -> "k"` at depth 100, though `k k` has two parses.
- **The accepted cost of right-recursive lists also falls on `else if` chains,** where README.md's
  workaround doesn't readily apply. With examples/statements.bnf, 8,000 of `if ( id ) { } else` and
  then `{ }` take 8 s and 7.4 GB.

## 2027-01-08, second review, at 7f257e0

I looked where the first review didn't, and found no wrong answer. There's one more bug of cost. The
code hasn't changed, so the findings above still stand. The long runs below were timed four at once,
on four cores.

**Tried**
- 9,600 samples against a separate model: from 2,000 random grammars with up to ten names and seven
  symbols in a rule, at up to 15 tokens, and from examples/c.bnf, whole and damaged. That compared the
  blamed token and its wording, warnings, the cycle that's shown, counts and shortest spans. All agreed.
- Evenness among 3^300 derivations, at each position, within a run and across 1,500 consecutive seeds.
- Every Unicode character but spaces and control characters in a token, through `cover` and back into
  `count`. Only direction marks and 128 private-use characters are refused.
- Samples that are replaced, emptied or appended to while they're read, joined files, closed or full
  standard streams, a file name that isn't UTF-8, and odd numbers in options.
- C programs of 200,000 tokens, 2,000 levels of precedence, a rule with 1,000 optional parts, large
  vocabularies, and very large depths and lengths.

### Bugs

**1. A name with very many alternatives takes minutes where seconds would do.** It takes a large
vocabulary, as in a grammar that's made from a word list.

    python3 -c 'print("s -> w | s w  w ->", " | ".join(f"\"w{i}\"" for i in range(50000)))' > words.bnf
    python3 -c 'for i in range(50000): print(*(f"w{(i*7+j)%50000}" for j in range(10)))' > samples
    parses count words.bnf samples

- Right: `1 parse` for each ten-token sample, in seconds. With the same words divided among 200 names
  under `w`, the output is identical and takes 2.2 s. README.md gives no such cost.
- Seen: that output, after 269 s. `cover words.bnf` takes 402 s for its 200,000 inputs.

### For the owner to decide

- **A run that's stopped loses reports that it had finished,** if its output is a file or a pipe. Give
  examples/sums.bnf the line `n + n + n` and then a sum of 2,001 tokens. After
  `timeout 5 parses count … > log`, or an interrupt, the log is empty, though a terminal shows line 1's
  ambiguity at once. With 1,000 short lines first, the log stops at line 914, which points to the wrong
  sample as the slow one. `spans` loses reports too. Many tools do this, but builds have time limits.
- **A forgotten `|` changes the grammar with no warning.** The lines `s -> "a"`, `| "b"` and `"a"` are
  read as `s -> "a" | "b" "a"`, which `cover` passes. NOTES.md lets a rule run across lines.
- **Joining sample files can hide an ambiguity behind a baffling message.** If the second file has a
  byte-order mark, its `n + n + n` gets `token 1, "n", isn't in the grammar`, with the mark invisible
  inside the quotes. The exit code is 3. Zero-width and no-break spaces are just as hard to see.
- **`generate` can take minutes to say that a length has no input.** examples/sums.bnf has only odd
  lengths, and `--length 16000` is refused after 227 s.
- **A very long chain of names is slow for even one token.** With `n0 -> n1`, and so on down to
  `n50000 -> "x"`, counting `x` takes 186 s. I doubt that a real grammar is so deep.
