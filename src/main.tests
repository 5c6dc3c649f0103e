// These tests run the real main on a simulated machine.
import server/scenarios { CommandResult, run_command, write_file }

const sums = `sum -> sum "+" sum | "n"`

// Runs a test's commands on a machine where the file g holds this grammar.
fn with_grammar(text: Str, scene: fn()) {
  scenarios.run(main, autostart: false, files: [("g", text)], scene)
}

fn refusal(message: Str) -> CommandResult {
  CommandResult { exit_code: 2, stderr: "parses: {message}\n" }
}

test "rules are listed with their numbers, after any byte-order mark" with scenarios {
  with_grammar("\u{feff}" + sums, () => {
    expect run_command("rules g") == CommandResult {
      stdout: """
        sum#1, line 1: sum -> sum "+" sum
        sum#2, line 1: sum -> "n"

        """,
    }
  })
}

test "a grammar that can't be used is refused" with scenarios {
  with_grammar(sums, () => {
    write_file("bad", "s -> t")
    expect run_command("rules bad")
      == refusal("bad:1:6: t has no rule: if it's a token, put it in quotes")
    expect run_command("rules missing") == refusal("missing: no such file or folder")
    expect run_command("rules g --start product") == refusal("g has no rule for product")
  })
}
