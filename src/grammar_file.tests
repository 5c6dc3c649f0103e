import server/scenarios { CommandResult, run_command, write_file }
import ./harness {
  Ending, expect_read_as_shown, items_warning, lone_return, no_base_case, no_proof, refusal, sums,
  with_grammar,
}
import ./model { Shape, can_begin, random_grammar }

test "a grammar that can't be used is refused" with scenarios {
  with_grammar(sums, () => {
    write_file("bad", "s -> t")
    expect run_command("rules bad")
      == refusal("bad:1:6: t has no rule: if it's a token, put it in quotes")
    expect run_command("rules missing") == refusal("missing: no such file or folder")
    expect run_command("rules g --start product") == refusal("g has no rule for product")
  })
}

test "a name with no rule is refused with its line and column" with scenarios {
  with_grammar("list -> list ',' item | item\nitem -> 'x' | number\n", () => {
    expect run_command("cover g")
      == refusal("g:2:15: number has no rule: if it's a token, put it in quotes")
  })
}

test "a comment doesn't hide the rules after a lone carriage return" with scenarios {
  with_grammar("s -> 'a' # The first.\r  | 'a'\r", () => {
    expect run_command("count g", input: "a\n") == refusal("g:1:22: this is {lone_return}")
  })
}

table GrammarLine | text: Str {
  blank           | ""
  comment         | "# s -> 'hidden'"
  rule            | "t -> s"
  alternative     | "  | 'b' # Another."
  more            | "  'c'"
}

test "no line of a grammar is lost, however it ends" (lines: List<(Ending, GrammarLine)>)
    with scenarios {
  text = "s -> 'a'" + lines.map(((ending, line)) => ending.text + line.text).join("")
  with_grammar(sums, () => expect_read_as_shown("rules file", text))
}

test "--start chooses the name, and a blank line is the empty input" with scenarios {
  with_grammar(`s -> "a" t  t -> %empty`, () => {
    expect run_command("count g --start t", input: "\n").stdout.starts_with("line 1: 1 parse\n")
  })
}

test "--start does what putting that name's rules first does" with scenarios {
  with_grammar(`s -> "a" t  t -> "b" | "c" | "b" t`, () => {
    write_file("moved", `t -> "b" | "c" | "b" t  s -> "a" t`)
    (command, options) =
      each(("count", ""), ("lengths", " --up-to 3"), ("generate", " --length 3 --seed 1"))
    expected = run_command("{command} moved{options}", input: "b c\n")
    expect run_command("{command} g{options} --start t", input: "b c\n") == expected
    expect run_command("{command} g{options}", input: "b c\n") != expected
  })
}

test "a warning comes first, even for an unused name, and doesn't fail the run" with scenarios {
  with_grammar(no_base_case, () => {
    expect run_command("generate g --length 1 -n 2 --seed 1") == CommandResult {
      stdout: "n\nn\n",
      stderr: """
        {items_warning}Derivations of length 1: 1. Drawing with --seed 1.
        Checked 2 inputs: 2 with one parse, 0 ambiguous, 0 with no parse.
        {no_proof}
        """,
    }

    write_file("unused", "s -> 'x' s | %empty\nunused -> unused\n")
    expect run_command("lengths unused --up-to 2") == CommandResult {
      stdout: "length 0: 1\nlength 1: 1\nlength 2: 1\n",
      stderr: "parses: warning: unused matches nothing (grammar line 2)\n",
    }

    refused = run_command(each("rules g --start list", "count g"))
    expect refused.exit_code == 2 and refused.stderr.starts_with(items_warning)
  })
}

test "every command first warns about just the names that match nothing" with scenarios {
  seed = each(0..72)
  grammar = random_grammar(each(Shape.all), seed)
  var warnings = "", seen = Set<Size>()
  for at, rule in grammar.rules {
    if seen.add(rule.name) and not can_begin(grammar, rule.name, []) {
      name = grammar.names[rule.name]
      warnings.add("parses: warning: {name} matches nothing (grammar line {2 * at + 2})\n")
    }
  }

  // A rule is listed under the line of its first symbol, which here is below its name.
  text = model.written_out(grammar).replace("-> ", "->\n")
  commands = [
    "rules g",
    "count g",
    "spans g",
    "lengths g --up-to 2",
    "generate g --length 2",
    "cover g --depth 1",
  ]
  with_grammar(text, () => {
    printed = run_command(commands[seed % commands.size], input: "a\nb a\n").stderr
    expect printed.strip_prefix(warnings) is some(rest) and not rest.contains("warning")
  })
}
