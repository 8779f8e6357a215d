// Logs, expected output and checks for the tests that run the whole command.
import time
import server/scenarios { CommandResult, read_file_bytes, run_command }
import ./helpers { log_of, start, walk_through }
import ./main { with_tool }
import ./reads { Read }

// The two lines of a cartload of one item, which crosses so long `after` the start.
pub fn lone_crossing(
  cartload: Int,
  after: Duration,
  direction: Str,
  tag: Str = "S1",
  kind: Str = "unknown",
  door: Str = "main",
  is_flagged: Bool = false,
) -> Text {
  at = time.format_ms(start() + after)
  way = "\"door\":\"{door}\",\"direction\":\"{direction}\""
  """
    \{"event":"crossing","cartload":{cartload},"time":"{at}",{way},"tag":"{tag}","type":"{kind}","missed_return":{is_flagged}}
    \{"event":"cartload","cartload":{cartload},"start":"{at}","end":"{at}",{way},"items":1,"counts":\{"{kind}":1}}

    """
}

pub fn one_exit() -> List<Read> { walk_through("main", "A1", :inside, 0s) }

pub fn one_exit_output() -> Text { lone_crossing(1, 2500ms, "exit", tag: "A1") }

// Saves a register in which A1 has left, and whose clock is at 08:00:03.500.
pub fn save_one_exit(file: Str) {
  expect run_command("--save {file}", input: log_of(one_exit()))
    == CommandResult { stdout: one_exit_output() }
}

pub fn next_day_exit() -> Text { log_of(walk_through("main", "A1", :inside, 24h)) }

pub fn next_day_output() -> Text {
  lone_crossing(2, 24h + 2500ms, "exit", tag: "A1", is_flagged: true)
}

pub fn log_in_order(reads: [Read]) -> Text { log_of(reads.sorted_by(read => read.time)) }

pub fn count_crossings(arguments: Str, reads: [Read]) -> Int {
  result = run_command(arguments, input: log_of(reads))
  expect result.exit_code == 0 and result.stderr == ""
  result.stdout.count(`"event":"crossing"`)
}

pub fn expect_lines(arguments: Str, log: Str, lines: [Text], exit_code: Int = 0) {
  result = run_command(arguments, input: log)
  expect result.stdout.lines().map(line => "{line}") == lines and result.exit_code == exit_code
}

// Expects a run to stop with no output, to name this file and to save nothing.
pub fn expect_refused(arguments: Str, file: Str) {
  before = read_file_bytes(file)
  result = run_command(arguments, input: next_day_exit())
  expect result.exit_code == 2 and result.stdout == "" and result.stderr.contains(file)
  expect read_file_bytes(file) == before and read_file_bytes("fresh") is none
}

// Expects the sheet to cross at just these times and in these directions, with none flagged.
pub fn expect_crossings_in(reads: [Read], crossings: [(Duration, Str)]) {
  var stdout = ""
  for index, (after, direction) in crossings {
    stdout.add(lone_crossing(index + 1, after, direction))
  }

  with_tool(() => {
    expect run_command("", input: log_of(reads)) == CommandResult { stdout }
  })
}
