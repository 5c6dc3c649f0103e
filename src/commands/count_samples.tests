import server/scenarios { CommandResult, run_command, write_file }
import ../harness {
  blocks, blocks_report, items_warning, looping, looping_report, no_base_case, no_proof, sums,
  with_grammar,
}

test "samples that pass aren't called a proof" with scenarios {
  with_grammar(sums, () => {
    write_file("samples", "n\r\n  n\t+  n")
    expect run_command(each("count g samples", "count g", "count g -"), input: "n\nn + n\n")
      == CommandResult {
        stdout: """
          line 1: 1 parse
          line 2: 1 parse
          Checked 2 inputs: 2 with one parse, 0 ambiguous, 0 with no parse.
          {no_proof}
          """,
      }
  })
}

test "the worst sample decides the exit code, wherever it comes" with scenarios {
  with_grammar(`s -> "one" | "two" | "two" | t  t -> t | "endless"`, () => {
    lines = List<Str>.filled_by(3, _ => each("one", "two", "endless", "none"))
    is_ambiguous = lines.has("two") or lines.has("endless")
    expect run_command("count g", input: lines.join("\n")).exit_code
      == if is_ambiguous { 1 } else if lines.has("none") { 3 } else { 0 }
    expect run_command("spans g", input: lines.join("\n")).exit_code
      == if is_ambiguous { 1 } else { 0 }
  })
}

test "an ambiguous sample comes with two trees, and decides the exit code" with scenarios {
  with_grammar(sums, () => {
    expect run_command("count g", input: "n + n + n + n\n+\n") == CommandResult {
      exit_code: 1,
      stdout: """
        line 1: 5 parses
          shortest ambiguous span: sum over tokens 1-5: n + n + n
          reading 1: ‹n + n› + ‹n›
            by sum -> sum "+" sum (grammar line 1)
            (sum#1 (sum#1 (sum#2 "n") "+" (sum#2 "n")) "+" (sum#2 "n"))
          reading 2: ‹n› + ‹n + n›
            by sum -> sum "+" sum (grammar line 1)
            (sum#1 (sum#2 "n") "+" (sum#1 (sum#2 "n") "+" (sum#2 "n")))
        line 2: no parse: token 1, "+", can't come here
        Checked 2 inputs: 0 with one parse, 1 ambiguous, 1 with no parse.

        """,
    }
  })
}

test "an ambiguous span may be empty, and repeated rules are told apart" with scenarios {
  with_grammar("s -> 'a' t\nt -> %empty\n  | %empty", () => {
    expect run_command("count g", input: "a").stdout == """
      line 1: 2 parses
        shortest ambiguous span: t over no tokens after token 1
        reading 1
          by t -> %empty (grammar line 2)
          (t#1)
        reading 2
          by t -> %empty (grammar line 3)
          (t#2)
      Checked 1 input: 0 with one parse, 1 ambiguous, 0 with no parse.

      """
  })
}

test "a rule that can't be finished doesn't decide which reading comes first" with scenarios {
  with_grammar("s -> u never | t | u  t -> 'a'  u -> 'a'  never -> 'b' never", () => {
    expect run_command("count g", input: "a\n").stdout.lines().filter(line => line.contains("(s#"))
      == [`    (s#2 (t#1 "a"))`, `    (s#3 (u#1 "a"))`]
  })
}

test "endless parses are called infinite, and come with their cycle and two trees" with scenarios {
  with_grammar(looping, () => {
    expect run_command("count g", input: "x\n( x\n") == CommandResult {
      exit_code: 1,
      stdout: """
        line 1: 1 parse
        line 2: {looping_report}
        Checked 2 inputs: 1 with one parse, 1 ambiguous, 0 with no parse.

        """,
    }
  })
}

test "a sample that enters a cycle is only infinite if it has a parse" with scenarios {
  with_grammar(blocks, () => {
    expect run_command("count g", input: "skip\n\{ x }\n\{ x\n") == CommandResult {
      exit_code: 1,
      stdout: """
        line 1: 1 parse
        line 2: {blocks_report}
        line 3: no parse: the input ends too soon
        Checked 3 inputs: 1 with one parse, 1 ambiguous, 1 with no parse.

        """,
    }
  })
}

test "a sample with no parse says where it got stuck" with scenarios {
  with_grammar(sums, () => {
    expect run_command("count g", input: "n + + n\nn +\n\nn - n\nn \u{1b}[0m\n") == CommandResult {
      exit_code: 3,
      stdout: """
        line 1: no parse: token 3, "+", can't come here
        line 2: no parse: the input ends too soon
        line 3: no parse: the input ends too soon
        line 4: no parse: token 2, "-", isn't in the grammar
        line 5: no parse: token 2, "\u{fffd}[0m", isn't in the grammar
        Checked 5 inputs: 0 with one parse, 0 ambiguous, 5 with no parse.
        {no_proof}
        """,
    }
  })
}

test "a forgotten base case gets a warning, and the first hopeless token is blamed" with scenarios {
  with_grammar(no_base_case, () => {
    expect run_command("count g", input: "[ n , n ]\n[ n ,\nn\n\nz\n") == CommandResult {
      exit_code: 3,
      stdout: """
        line 1: no parse: token 1, "[", can't come here
        line 2: no parse: token 1, "[", can't come here
        line 3: 1 parse
        line 4: no parse: the input ends too soon
        line 5: no parse: token 1, "z", isn't in the grammar
        Checked 5 inputs: 1 with one parse, 0 ambiguous, 4 with no parse.
        {no_proof}
        """,
      stderr: items_warning,
    }
  })
}

test "names that only lead to each other match nothing" with scenarios {
  calls = """
    sum -> sum "+" atom | atom
    atom -> "n" | "n" "(" args ")" | "(" sum ")"
    args -> sum more
    more -> "," args
    """
  with_grammar(calls, () => {
    samples = "n + n ( n ,\n( n + n\nn , n\n( n ( n ) )\n( n ) + n\n"
    expect run_command("count g", input: samples) == CommandResult {
      exit_code: 3,
      stdout: """
        line 1: no parse: token 4, "(", can't come here
        line 2: no parse: the input ends too soon
        line 3: no parse: token 2, ",", can't come here
        line 4: no parse: token 3, "(", can't come here
        line 5: 1 parse
        Checked 5 inputs: 1 with one parse, 0 ambiguous, 4 with no parse.
        {no_proof}
        """,
      stderr: """
        parses: warning: args matches nothing (grammar line 3)
        parses: warning: more matches nothing (grammar line 4)

        """,
    }
  })
}

test "no token is blamed if the starting name matches nothing" with scenarios {
  with_grammar(no_base_case, () => {
    expect run_command("count g --start items", input: "n ,\n\nz\n") == CommandResult {
      exit_code: 3,
      stdout: """
        line 1: no parse: items matches nothing
        line 2: no parse: items matches nothing
        line 3: no parse: items matches nothing
        Checked 3 inputs: 0 with one parse, 0 ambiguous, 3 with no parse.
        {no_proof}
        """,
      stderr: items_warning,
    }
  })
}

test "the tokens of unused rules are still in the grammar" with scenarios {
  rules = """
    list -> "[" items "]" | "[" items "," dead
    items -> "x" | "x" "," items
    old -> items ";" | old
    dead -> dead "y"
    """
  with_grammar(rules, () => {
    samples = "[ x , x ]\n[ x ;\n[ x , y\n[ x , z\n[ x ,\n"
    expect run_command("count g", input: samples) == CommandResult {
      exit_code: 3,
      stdout: """
        line 1: 1 parse
        line 2: no parse: token 3, ";", can't come here
        line 3: no parse: token 4, "y", can't come here
        line 4: no parse: token 4, "z", isn't in the grammar
        line 5: no parse: the input ends too soon
        Checked 5 inputs: 1 with one parse, 0 ambiguous, 4 with no parse.
        {no_proof}
        """,
      stderr: "parses: warning: dead matches nothing (grammar line 4)\n",
    }
  })
}

test "alternatives may share a first token, or begin with a name that's empty" with scenarios {
  with_grammar(
    `s -> w | s w  w -> "a" | "b" | "c" "d" | "c" "f" | p "e"  p -> %empty | "g"`,
    () => {
      expect run_command("count g", input: "e\nc d a c f\nb g e e\nc a\na g\n") == CommandResult {
        exit_code: 3,
        stdout: """
          line 1: 1 parse
          line 2: 1 parse
          line 3: 1 parse
          line 4: no parse: token 2, "a", can't come here
          line 5: no parse: the input ends too soon
          Checked 5 inputs: 3 with one parse, 0 ambiguous, 2 with no parse.
          {no_proof}
          """,
      }
    },
  )
}

test "a long word list has its own words, and none that only look like them" with scenarios {
  words = List.filled_by(300, at => "'w{at}'")
  with_grammar("s -> w | s w  w -> {words.join(" | ")}", () => {
    samples = "w299 w0 w255 w256\nw29 w300\nw1 w01\nw\n"
    expect run_command("count g", input: samples) == CommandResult {
      exit_code: 3,
      stdout: """
        line 1: 1 parse
        line 2: no parse: token 2, "w300", isn't in the grammar
        line 3: no parse: token 2, "w01", isn't in the grammar
        line 4: no parse: token 1, "w", isn't in the grammar
        Checked 4 inputs: 1 with one parse, 0 ambiguous, 3 with no parse.
        {no_proof}
        """,
    }
  })
}

test "words differ by an accent, a capital or the last of many letters" with scenarios {
  rules = """
    s -> w | s w
    w -> "cafe" | "café" | "internationalization_a" | "internationalization_b"
    """
  with_grammar(rules, () => {
    samples = "café cafe internationalization_b\nCafe\ncafe internationalization_c\n"
    expect run_command("count g", input: samples) == CommandResult {
      exit_code: 3,
      stdout: """
        line 1: 1 parse
        line 2: no parse: token 1, "Cafe", isn't in the grammar
        line 3: no parse: token 2, "internationalization_c", isn't in the grammar
        Checked 3 inputs: 1 with one parse, 0 ambiguous, 2 with no parse.
        {no_proof}
        """,
    }
  })
}

test "a word that --start leaves out is still in the grammar" with scenarios {
  rules = """
    s -> verb nouns
    verb -> "run" | "fish"
    nouns -> noun | nouns noun
    noun -> "fish" | "cat"
    """
  with_grammar(rules, () => {
    samples = "fish cat fish\ncat run\ncat dog\n"
    expect run_command("count g --start nouns", input: samples) == CommandResult {
      exit_code: 3,
      stdout: """
        line 1: 1 parse
        line 2: no parse: token 2, "run", can't come here
        line 3: no parse: token 2, "dog", isn't in the grammar
        Checked 3 inputs: 1 with one parse, 0 ambiguous, 2 with no parse.
        {no_proof}
        """,
    }
  })
}
