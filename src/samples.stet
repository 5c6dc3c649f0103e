// Reads the samples, one to a line.
import cli
import io
import ./notation
import ./outcome { BadInput, write_out }

// Passes each line's number and tokens to `handle`, and writes out what that prints. With no file,
// it reads standard input.
pub fn each_sample(file: cli.FileOrDash?, handle: fn(Int, [Str])) {
  var input = io.reader_or_stdin(file?.path()), line_number = 0
  if has_no_lines(edit input) { fail BadInput { message: "there are no samples to check" } }

  // each_line drops a byte-order mark from the start of the first line.
  input.each_line(line => {
    line_number += 1
    text = line.utf8()
      else fail BadInput { message: "line {line_number} of the samples isn't UTF-8" }
    if text.has('\r') {
      fail BadInput { message: "line {line_number} of the samples has {notation.lone_return}" }
    }

    handle(line_number, text.words().list())
    write_out()
  })
}

// Returns whether the input is empty, or is just a byte-order mark, as an editor may save an empty
// file. each_line can't tell us, since it passes a lone mark on as a blank line, which is a sample.
fn has_no_lines(edit input: io.Reader) -> Bool {
  if input.fill(1) == 0 { return true }

  // This only waits for a byte if those before it match, so a short line isn't kept waiting.
  mark = notation.byte_order_mark.bytes
  for at, byte in mark {
    if input.fill(at + 1) <= at or input.buffered()[at] != byte { return false }
  }

  input.fill(mark.size + 1) == mark.size
}
