import system { FakeDisk }
import tasks
import server/scenarios { CommandResult, run_command, write_file }
import ./command { lone_crossing, one_exit, one_exit_output }
import ./helpers { log_of, walk_through }
import ./inventory { Inventory }
import ./main { with_tool }

test "a log comes from standard input or from files, and a crossing may span two" with scenarios {
  with_tool(() => {
    expected = CommandResult { stdout: one_exit_output() }
    write_file("first", log_of(one_exit()[..8]))
    write_file("second", log_of(one_exit()[8..]))
    expect run_command("", input: log_of(one_exit())) == expected
    expect run_command("first second") == expected
    expect run_command("first -", input: log_of(one_exit()[8..])) == expected
    expect run_command("", input: "\u{feff}" + log_of(one_exit()).replace("\n", "\r\n")) == expected
    expect run_command("", input: "\u{feff}\n" + log_of(one_exit())) == expected
    expect run_command("", input: "") == CommandResult {}
  })
}

test "each log has its own header and line numbers" with scenarios {
  reads = walk_through("main", "S1", :outside, 0s)
  first = "\u{feff}RSSI,Tag,reader,Side,Door,Time\r\n"
    + reads[..8].map(read => "-50, S1 ,r1,outside,main,{read.time}\r\n").join("")
  second = log_of(reads[8..12])
    + "\n2027-01-07T08:00:02.900Z,main,left,S1,-50\n"
    + log_of(reads[12..]).trim_prefix(log_of([])).trim_end()

  with_tool(() => {
    write_file("first", first)
    write_file("second", second)
    expect run_command("first second") == CommandResult {
      exit_code: 1,
      stdout: lone_crossing(1, 2500ms, "entry"),
      stderr: """
        linen: second:7: skipped: the side isn't inside or outside
        linen: skipped 1 line

        """,
    }
  })
}

test "each line that's skipped is reported, and the rest still count" with scenarios {
  with_tool(() => {
    write_file("log", log_of(one_exit() + one_exit()[..1]) + "\noops\n")
    expect run_command("log") == CommandResult {
      exit_code: 1,
      stdout: one_exit_output(),
      stderr: """
        linen: log:18: skipped: it's 3.5s out of order, which is more than --max-delay
        linen: log:20: skipped: expected 5 cells, but found 1
        linen: skipped 2 lines

        """,
    }
  })
}

// A log that's damaged by a crash may hold any number of zeros with no line break.
test "a huge line isn't held in memory" with Fs, Disk, FileInfo, FileControl = FakeDisk.new() {
  Fs.files["log"] = concat([log_of([]), List.filled(32 << 20, u8(0)), "\noops\n"])
  skipped = tasks.isolated(limits: tasks.Limits { memory: 8 << 20 }, () => {
    var filter =
      Filter.new(Options { logs: [], items: [], explain: false }.settings(), Inventory.new())
    read_log("log", "log", [], edit filter)
  })

  expect skipped == 2
}

test "a line that's too long is skipped in a log, but not as a header or in --items"
    with scenarios {
  with_tool(() => {
    long = "x".repeat(1 << 20) + "\n"
    write_file("log", log_of(one_exit()).replace("rssi\n", "rssi\n{long}") + "oops")
    expect run_command("log") == CommandResult {
      exit_code: 1,
      stdout: one_exit_output(),
      stderr: """
        linen: log:2: skipped: the line is longer than 1 MiB
        linen: log:19: skipped: expected 5 cells, but found 1
        linen: skipped 2 lines

        """,
    }

    write_file("log", long)
    expect run_command("log")
      == CommandResult { exit_code: 2, stderr: "linen: log:1: the line is longer than 1 MiB\n" }

    write_file("items", "tag,type\n{long}")
    expect run_command("--items items log")
      == CommandResult { exit_code: 2, stderr: "linen: items:2: the line is longer than 1 MiB\n" }
  })
}

test "a log that can't be read stops the run" with scenarios {
  with_tool(() => {
    expect run_command("x")
      == CommandResult { exit_code: 2, stderr: "linen: \"x\": no such file or folder\n" }
    expect run_command("", input: "time,door,side,tag\n")
      == CommandResult { exit_code: 2, stderr: "linen: -:1: the header has no column named rssi\n" }
  })
}

test "damaged input is never worse than an error" (position: u16, new_byte: u8?) with scenarios {
  var input = copy log_of(one_exit()).bytes
  index = Int(position) % input.size
  if new_byte is some(byte) { input[index] = byte } else { input.truncate(index) }
  with_tool(() => {
    write_file("log", input)
    result = run_command("log")
    expect result.exit_code <= 2 and (result.exit_code == 0) == (result.stderr == "")
  })
}
