import random
import server/scenarios { CommandResult, run_command, write_file }
import ./harness { lone_return, no_proof, refusal, sums, with_grammar }
import ./model { Shape, random_grammar }

const list_of_xs = `list -> %empty | list "x"`

const checked_nothing =
  "Checked 0 inputs: 0 with one parse, 0 ambiguous, 0 with no parse.\n{no_proof}"

// Splits what count or spans printed into each sample's report, and leaves out any summary.
fn sample_reports(printed: Str) -> List<Text> {
  var reports = List<Text>()
  for line in printed.lines() {
    if line.starts_with("line ") { reports.push("{line}\n") }
    if line.starts_with("  ") { reports[reports.size - 1].add("{line}\n") }
  }

  reports
}

test "a sample over the limit is skipped, and one at the limit is checked" with scenarios {
  with_grammar(sums, () => {
    samples = "n\nn + n + n + n\n  n   +   n  \n"
    expect run_command("count g --max-tokens 3", input: samples) == CommandResult {
      stdout: """
        line 1: 1 parse
        line 2: skipped: 7 tokens, over the limit of 3
        line 3: 1 parse
        Skipped 1 input.
        Checked 2 inputs: 2 with one parse, 0 ambiguous, 0 with no parse.
        {no_proof}
        """,
    }

    expect run_command("spans g --max-tokens 4", input: "n + n + n\nn + n +\n") == CommandResult {
      stdout: """
        line 1: skipped: 5 tokens, over the limit of 4
        line 2: 4 tokens
          sum over token 1: 1
          sum over token 3: 1
          sum over tokens 1-3: 1

        """,
    }
  })
}

test "the samples that aren't skipped decide the exit code" with scenarios {
  with_grammar(sums, () => {
    write_file("samples", "n + n + n +\nn + n + n\nn + n + n + n\n")
    expect run_command("count g samples --max-tokens 5") == CommandResult {
      exit_code: 1,
      stdout: """
        line 1: skipped: 6 tokens, over the limit of 5
        line 2: 2 parses
          shortest ambiguous span: sum over tokens 1-5: n + n + n
          reading 1: ‹n + n› + ‹n›
            by sum -> sum "+" sum (grammar line 1)
            (sum#1 (sum#1 (sum#2 "n") "+" (sum#2 "n")) "+" (sum#2 "n"))
          reading 2: ‹n› + ‹n + n›
            by sum -> sum "+" sum (grammar line 1)
            (sum#1 (sum#2 "n") "+" (sum#1 (sum#2 "n") "+" (sum#2 "n")))
        line 3: skipped: 7 tokens, over the limit of 5
        Skipped 2 inputs.
        Checked 1 input: 0 with one parse, 1 ambiguous, 0 with no parse.

        """,
    }

    expect run_command("count g --max-tokens 2", input: "what is this\nn +\n") == CommandResult {
      exit_code: 3,
      stdout: """
        line 1: skipped: 3 tokens, over the limit of 2
        line 2: no parse: the input ends too soon
        Skipped 1 input.
        Checked 1 input: 0 with one parse, 0 ambiguous, 1 with no parse.
        {no_proof}
        """,
    }
  })
}

test "a limit of 0 leaves only the empty input" with scenarios {
  with_grammar(list_of_xs, () => {
    expect run_command("count g --max-tokens 0", input: "x\n\n") == CommandResult {
      stdout: """
        line 1: skipped: 1 token, over the limit of 0
        line 2: 1 parse
        Skipped 1 input.
        Checked 1 input: 1 with one parse, 0 ambiguous, 0 with no parse.
        {no_proof}
        """,
    }
  })
}

test "a limit that no sample is over changes nothing, even beyond a machine word" with scenarios {
  with_grammar(list_of_xs, () => {
    limit = each("2", "100", "18446744073709551615", "18446744073709551616")
    expect run_command("count g --max-tokens {limit}", input: "x x\n") == CommandResult {
      stdout: """
        line 1: 1 parse
        Checked 1 input: 1 with one parse, 0 ambiguous, 0 with no parse.
        {no_proof}
        """,
    }
  })
}

test "a run that skips every sample doesn't pass" with scenarios {
  with_grammar(sums, () => {
    (command, summary) = each(("spans", ""), ("count", "Skipped 1 input.\n{checked_nothing}"))
    expect run_command("{command} g --max-tokens 2", input: "n + n\n") == CommandResult {
      ..refusal("every sample was skipped, so nothing was checked"),
      stdout: "line 1: skipped: 3 tokens, over the limit of 2\n{summary}",
    }

    expect run_command("{command} g --max-tokens 2", input: "")
      == refusal("there are no samples to check")
  })
}

test "a line that can't be read is refused, even if it's over the limit" with scenarios {
  with_grammar(sums, () => {
    command = each("count g --max-tokens 1", "spans g --max-tokens 1")
    write_file("latin", concat(["n + n + ", [0xe9], "\nn\n"]))
    expect run_command("{command} latin") == refusal("line 1 of the samples isn't UTF-8")
    expect run_command(command, input: "n + n +\rn\nn\n")
      == refusal("line 1 of the samples has {lone_return}")
  })
}

test "a limit changes only the reports of the samples that are over it" with scenarios {
  seed = each(0..40)
  grammar = random_grammar(each(Shape.all), seed)
  command = each("count", "spans")
  var rng = random.new(seed)
  limit = rng.below(5)
  samples = List.filled_by(rng.between(1, 6), _ => {
    List<Str>.filled_by(rng.below(6), _ => ["a", "a", "b", "é"][rng.below(4)])
  })

  lines = samples.map(tokens => tokens.join([" ", " \t "][rng.below(2)]) + " \n")
  with_grammar(model.written_out(grammar), () => {
    usual = sample_reports(run_command("{command} g", input: lines.join("")).stdout)
    var expected = "", kept = "", skipped = 0
    for at, tokens in samples {
      if tokens.size > limit {
        size = tokens.size.with_noun("token", "tokens")
        expected.add("line {at + 1}: skipped: {size}, over the limit of {limit}\n")
        skipped += 1
      } else {
        expected.add(usual[at])
        kept.add(lines[at])
      }
    }

    // The summary and the exit code are those of a file without the long samples.
    without = run_command("{command} g", input: kept)
    if command == "count" {
      if skipped > 0 {
        expected.add("Skipped {skipped.with_noun("input", "inputs")}.\n")
      }

      summary = without.stdout.trim_prefix(sample_reports(without.stdout).join(""))
      expected.add(if kept.is_empty() { checked_nothing } else { summary })
    }

    found = run_command("{command} g --max-tokens {limit}", input: lines.join(""))
    expect found.stdout == expected
    expect found.exit_code == without.exit_code
  })
}
