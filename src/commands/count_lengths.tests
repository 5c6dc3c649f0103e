import server/scenarios { CommandResult, run_command }
import ../harness { blocks, blocks_report, looping, looping_report, sums, with_grammar }

test "derivations are counted by length" with scenarios {
  with_grammar(sums, () => {
    expect run_command("lengths g --up-to 5") == CommandResult {
      stdout: "length 0: 0\nlength 1: 1\nlength 2: 0\nlength 3: 1\nlength 4: 0\nlength 5: 2\n",
    }

    expect run_command(each("lengths g", "lengths g --up-to -1")).exit_code == 2
  })
}

test "the first infinite length comes with an input and two trees" with scenarios {
  with_grammar(looping, () => {
    expect run_command("lengths g --up-to 3") == CommandResult {
      exit_code: 1,
      stdout: """
        length 0: 0
        length 1: 1
        length 2: infinite
        length 3: infinite
        For example, ‹( x› has {looping_report}

        """,
    }
  })
}

test "a length after an infinite one may have a number" with scenarios {
  with_grammar(blocks, () => {
    expect run_command("lengths g --up-to 4") == CommandResult {
      exit_code: 1,
      stdout: """
        length 0: 0
        length 1: 1
        length 2: 0
        length 3: infinite
        length 4: 0
        For example, ‹\{ x }› has {blocks_report}

        """,
    }
  })
}
