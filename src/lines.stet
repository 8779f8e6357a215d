// Splits a file or standard input into numbered lines, and names the line that stops a run.
import io
import streams
import time
import ./handover { OutOfTurn }
import ./output { Stopped }
import ./rows { BadHeader, BadLine }

const max_line_bytes = 1 << 20  // With its line ending.
pub const too_long = "the line is longer than 1 MiB"
const byte_order_mark = "\u{feff}"

// Calls `handle` with each line, or none for one that's too long to keep, and its number. Whatever
// it fails with stops the run.
pub fn each_line(
  path: Path?,
  name: Str,
  handle: fn([u8]?, Int) fails BadHeader | BadLine | OutOfTurn,
) {
  var lines = streams.LineReader.new(max_line_bytes)
  split_lines(io.reader_or_stdin(path), edit lines, handle) catch failure {
    message = match failure {
      BadHeader(bad) => "{name}:{lines.number}: {bad.message}"
      BadLine(bad) => "{name}:{lines.number}: {bad.message}"
      OutOfTurn(turn) => "{name}: this log was already counted, or is out of turn: "
        + "the register's clock is {time.format_ms(turn.clock)}"
      io.Error(error) => "{error}"
    }

    fail Stopped { message }
  }
}

fn split_lines(
  take input: io.Reader,
  edit lines: streams.LineReader,
  handle: fn([u8]?, Int) fails BadHeader | BadLine | OutOfTurn,
) {
  loop {
    match next_line(edit input, edit lines) {
      :end => return
      :too_long if lines.number == 1 => fail BadHeader { message: too_long }
      :too_long => handle(none, lines.number)
      :line => {
        line = lines.line()
        is_marked = lines.number == 1 and line.starts_with(byte_order_mark)
        handle(if is_marked { line[byte_order_mark.size..] } else { line }, lines.number)
      }
    }
  }
}

pub type Next = line | too_long | end

pub fn next_line(edit input: io.Reader, edit lines: streams.LineReader) -> Next {
  has_line = lines.next(() => input.next()) catch streams.LineTooLong(_) { return :too_long }
  if has_line { :line } else { :end }
}
