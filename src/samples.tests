import tasks
import server/scenarios { CommandResult, run_command, start_command, write_file }
import ./harness {
  Ending, expect_read_as_shown, lone_return, refusal, statements_example, sums, with_grammar,
}

test "samples that can't be read are refused" with scenarios {
  with_grammar(sums, () => {
    write_file("latin", [0xe9])
    expect run_command("count g latin") == refusal("line 1 of the samples isn't UTF-8")
    expect run_command("count g missing") == refusal("missing: no such file or folder")
  })
}

test "samples aren't joined at a lone carriage return" with scenarios {
  with_grammar(sums, () => {
    expect run_command("count g", input: "n +\rn\r")
      == refusal("line 1 of the samples has {lone_return}")
  })
}

test "the samples before a line that's refused keep their reports" with scenarios {
  with_grammar(sums, () => {
    write_file("samples", "\u{feff}n + n\r\nn # n\r\nn +\rn\r\nn\r\n")
    expect run_command("count g samples") == CommandResult {
      ..refusal("line 3 of the samples has {lone_return}"),
      stdout: """
        line 1: 1 parse
        line 2: no parse: token 2, "#", isn't in the grammar

        """,
    }
  })
}

table SampleLine | text: Str {
  blank          | ""
  unfinished     | "n +"
  single         | "n"
  ambiguous      | "n + n + n"
}

test "no sample is lost, however its line ends" (lines: List<(SampleLine, Ending)>) with scenarios {
  text = lines.map(((line, ending)) => line.text + ending.text).join("")
  with_grammar(sums, () => {
    command = each("count g file", "spans g file")
    if lines.is_empty() {
      write_file("file", text)
      expect run_command(command) == refusal("there are no samples to check")
    } else {
      expect_read_as_shown(command, text)
    }
  })
}

test "no samples at all are refused, but a blank line is a sample" with scenarios {
  with_grammar(`s -> "x" s | %empty`, () => {
    command = each("count", "spans")
    write_file("none", "")
    write_file("marked", "\u{feff}")
    expect run_command("{command} {each("g", "g -", "g none", "g marked")}", input: "")
      == refusal("there are no samples to check")

    blank = run_command("{command} g", input: each("\n", "\r\n", " "))
    expect blank.exit_code == 0 and blank.stdout.starts_with("line 1: ")
  })
}

type Part = mark | half_mark | letter | space | lf | cr

fn Part.bytes(self) -> List<u8> {
  match self {
    :mark => [0xef, 0xbb, 0xbf]
    :half_mark => [0xef, 0xbb]
    :letter => copy "é".bytes
    :space => [' ']
    :lf => ['\n']
    :cr => ['\r']
  }
}

// Runs a command whose standard input arrives in these pieces, with a pause after each.
fn run_in_pieces(command: Str, pieces: [List<u8>]) -> CommandResult {
  running = start_command(command)
  for piece in pieces {
    running.type_bytes(piece)
    _ = tasks.sleep(200ms)
  }

  running.close_input()
  exit_code = running.wait_for_exit(1s) else panic("it ends when its input does")
  CommandResult { exit_code, stdout: running.stdout(), stderr: running.stderr() }
}

// Expects the answer that a file of these parts gets, wherever `is_cut` cuts their bytes.
fn expect_same_in_pieces(parts: [Part], is_cut: fn(Size) -> Bool) {
  whole = parts.flat_map(part => part.bytes())
  var pieces = List<List<u8>>()
  for at, byte in whole {
    if at == 0 or is_cut(at) { pieces.push([]) }
    pieces[pieces.size - 1].push(byte)
  }

  with_grammar(`s -> %empty | s "é"`, () => {
    write_file("samples", whole)
    for command in ["count g", "spans g"] {
      expect run_in_pieces(command, pieces) == run_command("{command} samples")
    }
  })
}

test "a byte-order mark that arrives in pieces isn't a sample" with scenarios {
  with_grammar(statements_example.utf8_lossy(), () => {
    expect run_in_pieces(each("count g", "spans g"), [[0xef], [0xbb, 0xbf]])
      == refusal("there are no samples to check")
  })
}

test "short samples get the same answer, however their bytes arrive" with scenarios {
  parts = List<Part>.filled_by(each(0..=2), _ => each(Part.all))
  expect_same_in_pieces(parts, _ => each(false, true))
}

test "longer samples get the same answer, however their bytes arrive" (parts: List<Part>, cuts: u64)
    with scenarios {
  expect_same_in_pieces(parts, at => ((cuts >> (at % 64)) & 1) == 1)
}

test "a sample is answered without waiting for more input" with scenarios {
  with_grammar(sums, () => {
    running = start_command(each("count g", "spans g"))
    running.type_text(each("", "\u{feff}") + each("\n", "n\n", "n + n\n"))
    _ = tasks.sleep(200ms)
    expect running.stdout().starts_with("line 1: ")
  })
}
