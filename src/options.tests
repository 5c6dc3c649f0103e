import server/scenarios { run_command, write_file }
import ./harness { looping, no_base_case, refusal, sums, with_grammar }

test "an -n or a --depth below 1 is refused, before the grammar is read" with scenarios {
  with_grammar(no_base_case, () => {
    write_file("looping", looping)
    write_file("sums", sums)
    (command, option) = if each(true, false) {
      // These lengths have no derivation, one, and infinitely many.
      ("generate looping --length {each(0..=3)} {each("-n", "--count")}", "--count")
    } else {
      ("cover {each("sums", "g --start value", "g --start items")} --depth", "--depth")
    }

    expect run_command("{command} {each(0, -1)}")
      == refusal("{option} must be at least 1, and not too large (see --help)")
  })
}

test "the least value that the help gives is the least that's accepted" with scenarios {
  with_grammar(`s -> %empty | s "x"`, () => {
    (command, expected) = each(
      ("count g", "--max-tokens 0"),
      ("spans g", "--max-tokens 0"),
      ("lengths g --up-to 1", "--up-to 0"),
      ("generate g --length 1", "--length 0 --count 1 --seed 0"),
      ("cover g", "--depth 1"),
    )
    var found = List<Text>()
    for line in run_command("{command} --help").stdout.lines() {
      (names, some(description)) = line.cut_text(" N ") else continue
      option = names.words().last() else panic("an option has a name")
      bound = description.cut_text("(at least ").1?.cut(')').0
      least = (bound else "0").to_int() else panic("a bound is a number")
      found.push("{option} {least}")
      expect run_command("{command} {option} {least}", input: "\n").exit_code == 0

      refused = run_command("{command} {option} {least - 1}", input: "\n")
      expect refused.exit_code == 2
      expect bound is none or refused.stderr.contains("at least {least}")
    }

    expect found.join(" ") == expected
  })
}

fn expect_limit_refused(command: Str) {
  found = run_command(command, input: "n\n")
  expect found.exit_code == 2 and found.stdout == "" and found.stderr.contains("--max-tokens")
}

test "the limit has to be a whole number" with scenarios {
  limit = each(" -1", " 1.5", " 1e3", " many", "=", "")
  with_grammar(sums, () => expect_limit_refused("{each("count", "spans")} g --max-tokens{limit}"))
}

test "only count and spans take a limit" with scenarios {
  command = each("rules g", "lengths g --up-to 1", "generate g --length 1", "cover g")
  with_grammar(sums, () => expect_limit_refused("{command} --max-tokens 5"))
}
