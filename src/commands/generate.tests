import server/scenarios { CommandResult, run_command }
import ../harness { blocks, blocks_report, looping, looping_report, no_proof, sums, with_grammar }

const brackets = `s -> "(" s ")" s | %empty`

test "generated inputs are drawn evenly, and aren't called a proof" with scenarios {
  with_grammar(brackets, () => {
    drawn = run_command("generate g --length 6 -n 1000 --seed 7")
    expect drawn.exit_code == 0
    expect drawn.stderr == """
      Derivations of length 6: 5. Drawing with --seed 7.
      Checked 1000 inputs: 1000 with one parse, 0 ambiguous, 0 with no parse.
      {no_proof}
      """

    var seen = Map<Text, Int>()
    for line in drawn.stdout.lines() { seen.increment(line) }
    expect seen.keys().sorted()
      == ["( ( ( ) ) )", "( ( ) ( ) )", "( ( ) ) ( )", "( ) ( ( ) )", "( ) ( ) ( )"]
    expect seen.values().all(times => 150 < times < 250)  // Four standard deviations.
  })
}

test "the seed that's printed repeats the run, and another seed doesn't" with scenarios {
  with_grammar(brackets, () => {
    first = run_command("generate g --length 40")
    seed = first.stderr.lines()[0].cut_last(' ').1 else panic("the line ends with the seed")
    expect first.stdout.lines().size == 10
    expect run_command("generate g --length 40 --seed {seed.trim_suffix(".")}") == first
    expect run_command("generate g --length 40 --seed 1").stdout
      != run_command("generate g --length 40 --seed 2").stdout
  })
}

test "a seed draws what it always has" with scenarios {
  rules = """
    sum -> sum "+" product | product
    product -> product "*" atom | atom
    atom -> "n" | "(" sum ")" | "f" "(" args ")"
    args -> %empty | list
    list -> sum | sum "," list
    """
  with_grammar(rules, () => {
    expect run_command("generate g --length 12 -n 5 --seed 42") == CommandResult {
      stdout: """
        n * ( f ( n ) * n * n )
        f ( n + n * n + n * n )
        n * n + n * n * f ( n )
        n + n + n * f ( n * n )
        f ( ( n + n ) ) + ( n )

        """,
      stderr: """
        Derivations of length 12: 3932. Drawing with --seed 42.
        Checked 5 inputs: 5 with one parse, 0 ambiguous, 0 with no parse.
        {no_proof}
        """,
    }
  })
}

test "an ambiguous draw is reported just as count reports it" with scenarios {
  with_grammar(sums, () => {
    expect run_command("generate g --length 5 -n 1 --seed 0") == CommandResult {
      exit_code: 1,
      stdout: "n + n + n\n",
      stderr: "Derivations of length 5: 2. Drawing with --seed 0.\n"
        + run_command("count g", input: "n + n + n\n").stdout,
    }
  })
}

test "every ambiguous draw is reported, under the line that it's printed on" with scenarios {
  with_grammar(`s -> t t  t -> "a" | "b" | "c" | "c"`, () => {
    drawn = run_command("generate g --length 2 -n 20 --seed {each(0..4)}")
    counted = run_command("count g", input: drawn.stdout).stdout.lines()
    reports = counted.filter(line => not line.ends_with(": 1 parse"))
    expect 0 < counted.size - reports.size < 19
    expect drawn.exit_code == 1 and drawn.stderr.lines()[1..] == reports
  })
}

test "a token that a grammar may have is read back from what's generated" with scenarios {
  token = each("a\u{feff}", "\u{200b}", "#", "é", `"`, "-")
  with_grammar("s -> '{token}'", () => {
    drawn = run_command("generate g --length 1 -n 1").stdout
    expect drawn == "{token}\n"
    expect run_command("count g", input: drawn).stdout.starts_with("line 1: 1 parse\n")
  })
}

test "nothing is drawn from no derivations, or from infinitely many" with scenarios {
  with_grammar(looping, () => {
    expect run_command("generate g --length 0") == CommandResult {
      exit_code: 3,
      stderr: "No input has length 0. The lengths command shows which lengths there are.\n",
    }

    expect run_command("generate g --length 2") == CommandResult {
      exit_code: 1,
      stderr: """
        The derivations of length 2 are infinite, so there's no even draw.
        For example, ‹( x› has {looping_report}

        """,
    }

    expect run_command("generate g --length 1 -n 2").stdout == "x\nx\n"
  })
}

test "nothing is drawn from a length whose one input is infinite" with scenarios {
  with_grammar(blocks, () => {
    expect run_command("generate g --length 3") == CommandResult {
      exit_code: 1,
      stderr: """
        The derivations of length 3 are infinite, so there's no even draw.
        For example, ‹\{ x }› has {blocks_report}

        """,
    }
  })
}
