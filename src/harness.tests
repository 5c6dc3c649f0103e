// Runs the real main on a simulated machine, and holds what several modules' tests of it share.
import server/scenarios { CommandResult, run_command, write_file }
import ./main

// Runs a test's commands on a machine where the file g holds this grammar.
pub fn with_grammar(text: Str, scene: fn()) {
  scenarios.run(main.main, autostart: false, files: [("g", text)], scene)
}

pub fn refusal(message: Str) -> CommandResult {
  CommandResult { exit_code: 2, stderr: "parses: {message}\n" }
}

pub const no_proof =
  "This doesn't prove that the grammar is unambiguous: other inputs may have several parses.\n"

pub const lone_return = "a carriage return with no line feed after it: end lines with LF or CR LF"

pub const sums = `sum -> sum "+" sum | "n"`

// Only inputs that start with "(" can use its cycle.
pub const looping = """
  s -> "x" | "(" list
  list -> item sign
  item -> "x" | list
  sign -> %empty | "!"
  """

pub const looping_report = """
  infinite parses
    this cycle can repeat without end over token 2:
      list -> item sign (grammar line 2)
      item -> list (grammar line 3)
    shortest ambiguous span: item over token 2: x
    reading 1: x
      by item -> "x" (grammar line 3)
      (item#1 "x")
    reading 2: ‹x›
      by item -> list (grammar line 3)
      (item#2 (list#1 (item#1 "x") (sign#1)))
  """

// Only inputs that start with "{" can use its cycle, which has no empty rule in it.
pub const blocks = """
  block -> "\{" body "}" | "skip"
  body -> part
  part -> "x" | body
  """

pub const blocks_report = """
  infinite parses
    this cycle can repeat without end over token 2:
      body -> part (grammar line 2)
      part -> body (grammar line 3)
    shortest ambiguous span: part over token 2: x
    reading 1: x
      by part -> "x" (grammar line 3)
      (part#1 "x")
    reading 2: ‹x›
      by part -> body (grammar line 3)
      (part#2 (body#1 (part#1 "x")))
  """

pub const no_base_case = """
  value -> "n" | "[" items "]"
  items -> value "," items
  """

pub const items_warning = "parses: warning: items matches nothing (grammar line 2)\n"

pub const statements_example: [u8] = embed "../examples/statements.bnf"

pub table Ending | text: Str {
  lf             | "\n"
  cr_lf          | "\r\n"
  cr             | "\r"
}

// Expects a file to mean just what an editor shows of it. Only a lone CR may get it refused.
pub fn expect_read_as_shown(command: Str, text: Str) {
  usual = text.replace("\r\n", "\n")
  write_file("file", usual.replace("\r", "\n"))
  expected = run_command(command)
  expect expected.exit_code != 2

  write_file("file", text)
  found = run_command(command)
  if usual.has('\r') {
    expect found.exit_code == 2 and found.stderr.ends_with("{lone_return}\n")
  } else {
    expect found == expected
  }
}
