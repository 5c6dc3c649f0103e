import server/scenarios { CommandResult, run_command, write_file }
import ../harness { items_warning, no_base_case, no_proof, sums, with_grammar }
import ../model { Shape, can_begin, random_grammar }

const c_example: [u8] = embed "../../examples/c.bnf"

// Returns a report without its indented lines, which have the spans, cycles and trees.
fn outline(printed: Str) -> Text {
  printed.lines().filter(line => not line.starts_with(" ")).join("\n")
}

test "cover prints each chain's first input, and one report for each cause" with scenarios {
  with_grammar(sums, () => {
    expect run_command("cover g") == CommandResult {
      exit_code: 1,
      stdout: "n\nn + n\nn + n + n\nn + n + n + n\n",
      stderr: """
        Chains to depth 3: 14.
        cause 1: sum#1 (2 inputs)
        line 3: 2 parses
          shortest ambiguous span: sum over tokens 1-5: n + n + n
          reading 1: ‹n + n› + ‹n›
            by sum -> sum "+" sum (grammar line 1)
            (sum#1 (sum#1 (sum#2 "n") "+" (sum#2 "n")) "+" (sum#2 "n"))
          reading 2: ‹n› + ‹n + n›
            by sum -> sum "+" sum (grammar line 1)
            (sum#1 (sum#2 "n") "+" (sum#1 (sum#2 "n") "+" (sum#2 "n")))
        Checked 4 inputs: 2 with one parse, 2 ambiguous, 0 with no parse.

        """,
    }
  })
}

test "cover finds a dangling else" with scenarios {
  with_grammar(`stmt -> "go" | "if" stmt | "if" stmt "else" stmt`, () => {
    covered = run_command("cover g --depth 2")
    expect covered.exit_code == 1
    expect covered.stdout == """
      go
      if go
      if if go
      if go else go
      if go else if go
      if if go else go
      if go else if go else go
      if if go else go else go

      """

    expect outline(covered.stderr) == """
      Chains to depth 2: 12.
      cause 1: stmt#2, stmt#3 (1 input)
      line 6: 2 parses
      Checked 8 inputs: 7 with one parse, 1 ambiguous, 0 with no parse.
      """
  })
}

test "causes are numbered in the order of their first lines" with scenarios {
  with_grammar(`e -> e "+" e | e "*" e | "n" | "(" e ")"`, () => {
    covered = run_command("cover g --depth 2")
    expect covered.exit_code == 1
    expect covered.stdout.lines() == [
      "n", "n + n", "n * n", "( n )", "n + n + n", "n + n * n", "n + ( n )", "n * n + n",
      "n * n * n", "n * ( n )", "( n + n )", "( n * n )", "( n ) + n", "( n ) * n", "( ( n ) )",
    ]

    expect outline(covered.stderr) == """
      Chains to depth 2: 24.
      cause 1: e#1 (1 input)
      line 5: 2 parses
      cause 2: e#1, e#2 (2 inputs)
      line 6: 2 parses
      cause 3: e#2 (1 input)
      line 9: 2 parses
      Checked 15 inputs: 11 with one parse, 4 ambiguous, 0 with no parse.
      """
  })
}

test "covering every chain isn't called a proof" with scenarios {
  with_grammar(`s -> "z" "z" "z" | x "m" | "m" x  x -> "z" | "a"`, () => {
    expect run_command("cover g --depth 1") == CommandResult {
      stdout: "z m\nm z\nm a\nz z z\n",
      stderr: """
        Chains to depth 1: 5.
        Checked 4 inputs: 4 with one parse, 0 ambiguous, 0 with no parse.
        {no_proof}
        """,
    }
  })
}

test "a word ranks by where it first appears, even in a rule that isn't used" with scenarios {
  with_grammar(`old -> "pear"  s -> w  w -> "plum" | "apple" | "pear"`, () => {
    expect run_command("cover g --depth 2 --start s") == CommandResult {
      stdout: "pear\nplum\napple\n",
      stderr: """
        Chains to depth 2: 7.
        No valid input uses old#1 (grammar line 1).
        Checked 3 inputs: 3 with one parse, 0 ambiguous, 0 with no parse.
        {no_proof}
        """,
    }
  })
}

test "unused rules are listed after the warnings, and don't fail the run" with scenarios {
  rules = """
    file -> value "eof"
    value -> "n" | "[" items "]" | "-" value
    items -> value "," items
    """
  with_grammar(rules, () => {
    expect run_command("cover g --start value") == CommandResult {
      stdout: "n\n- n\n- - n\n- - - n\n",
      stderr: """
        parses: warning: items matches nothing (grammar line 3)
        Chains to depth 3: 6.
        No valid input uses file#1 (grammar line 1).
        No valid input uses value#2 (grammar line 2).
        No valid input uses items#1 (grammar line 3).
        Checked 4 inputs: 4 with one parse, 0 ambiguous, 0 with no parse.
        {no_proof}
        """,
    }
  })
}

test "an input with infinite parses has a cause, and the empty one is a blank line" with scenarios {
  with_grammar(`s -> %empty | "a" t  t -> t | "b" | u  u -> "b"`, () => {
    covered = run_command("cover g")
    expect covered.exit_code == 1 and covered.stdout == "\na b\n"
    expect outline(covered.stderr) == """
      Chains to depth 3: 21.
      cause 1: t#1, t#2, t#3 (1 input)
      line 2: infinite parses
      Checked 2 inputs: 1 with one parse, 1 ambiguous, 0 with no parse.
      """
  })
}

test "there's nothing to cover if the starting name matches nothing" with scenarios {
  with_grammar(no_base_case, () => {
    write_file("items", `items -> "n" "," items`)
    nothing = "There is nothing to cover: items matches nothing.\n"
    expect run_command("cover g --start items")
      == CommandResult { exit_code: 3, stderr: items_warning + nothing }
    expect run_command("cover items")
      == CommandResult { exit_code: 3, stderr: items_warning.replace("2", "1") + nothing }
  })
}

test "cover's causes account for what count says of the same inputs" with scenarios {
  grammar = random_grammar(each(Shape.all), each(0..30))
  with_grammar(model.written_out(grammar), () => {
    covered = run_command("cover g --depth 2")
    if covered.stdout.is_empty() {
      expect covered.exit_code == 3 and not can_begin(grammar, grammar.rules[0].name, [])
      return
    }

    counted = run_command("count g", input: covered.stdout)
    (reports, some(summary)) = covered.stderr.cut_text("Checked ") else panic("it has a summary")
    expect covered.exit_code == counted.exit_code and counted.stdout.ends_with("Checked {summary}")

    var total = 0
    for cause in reports.split_text("\ncause ").list()[1..] {
      (heading, some(shown)) = cause.cut('\n') else panic("a cause shows an input")
      expect ("\n" + counted.stdout).contains("\n" + shown)
      total += heading.cut('(').1?.cut(' ').0.to_int() else panic("a cause has a count")
    }

    expect summary.contains(", {total} ambiguous,")
  })
}

test "cover finds C's dangling else, and nothing else" with scenarios {
  with_grammar(c_example.utf8_lossy(), () => {
    expect outline(run_command("cover g").stderr) == """
      Chains to depth 3: 5332.
      cause 1: selection#1, selection#2 (1 input)
      line 3078: 2 parses
      Checked 3205 inputs: 3204 with one parse, 1 ambiguous, 0 with no parse.
      """
  })
}

test "a shorter ambiguity hides a longer one, as README.md says" with scenarios {
  with_grammar(`sum -> sum "+" sum | "n" | "n"`, () => {
    expect run_command("cover g").stderr.lines().filter(line => line.starts_with("cause "))
      == ["cause 1: sum#2, sum#3 (4 inputs)"]
  })
}
