import server/scenarios { CommandResult, run_command }
import ../harness { with_grammar }

const unused_comma = """
  list -> "[" items "]"
  items -> "x" | "x" "," items
  old -> items ","
  """

test "spans are counted even if the whole sample has no parse" with scenarios {
  with_grammar(`s -> s "+" t | t  t -> "n" | "m" | "m"`, () => {
    expect run_command("spans g", input: "? n + n") == CommandResult {
      stdout: """
        line 1: 4 tokens
          s over token 2: 1
          t over token 2: 1
          s over token 4: 1
          t over token 4: 1
          s over tokens 2-4: 1

        """,
    }

    expect run_command("spans g", input: "m +") == CommandResult {
      exit_code: 1,
      stdout: """
        line 1: 2 tokens
          s over token 1: 2
          t over token 1: 2
          shortest ambiguous span: t over token 1: m
          reading 1: m
            by t -> "m" (grammar line 1)
            (t#2 "m")
          reading 2: m
            by t -> "m" (grammar line 1)
            (t#3 "m")

        """,
    }
  })
}

test "an empty span is counted at every position, and the leftmost is shown" with scenarios {
  with_grammar("s -> gap 'a'\ngap -> %empty\n  | %empty\n", () => {
    expect run_command("spans g", input: "a\n") == CommandResult {
      exit_code: 1,
      stdout: """
        line 1: 1 token
          gap over no tokens at the start: 2
          gap over no tokens after token 1: 2
          s over token 1: 2
          shortest ambiguous span: gap over no tokens at the start
          reading 1
            by gap -> %empty (grammar line 2)
            (gap#1)
          reading 2
            by gap -> %empty (grammar line 3)
            (gap#2)

        """,
    }
  })
}

test "spans still counts a name that no valid input uses" with scenarios {
  with_grammar(unused_comma, () => {
    expect run_command("spans g", input: "x , x\n") == CommandResult {
      stdout: """
        line 1: 3 tokens
          items over token 1: 1
          items over token 3: 1
          old over tokens 1-2: 1
          items over tokens 1-3: 1

        """,
    }
  })
}
