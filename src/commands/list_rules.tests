import server/scenarios { CommandResult, run_command }
import ../harness { sums, with_grammar }

test "rules are listed with their numbers, after any byte-order mark" with scenarios {
  with_grammar("\u{feff}" + sums, () => {
    expect run_command("rules g") == CommandResult {
      stdout: """
        sum#1, line 1: sum -> sum "+" sum
        sum#2, line 1: sum -> "n"

        """,
    }
  })
}

test "rules are listed in the file's order, in one spelling and without comments" with scenarios {
  lines = [
    "\u{feff}# Lists.",
    `list -> list ',' item  # A comment.`,
    `  | item`,
    `item -> '"' "\\" | "#"`,
    `list -> %empty`,
  ]
  with_grammar(lines.join("\r\n") + "\r\n", () => {
    listed = [
      `list#1, line 2: list -> list "," item`,
      `list#2, line 3: list -> item`,
      `item#1, line 4: item -> "\"" "\\"`,
      `item#2, line 4: item -> "#"`,
      `list#3, line 5: list -> %empty`,
    ]
    expect run_command("rules g") == CommandResult { stdout: listed.join("\n") + "\n" }
  })
}
