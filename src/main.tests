// These tests run the real main on a simulated machine. So do those that import `with_tool`, which
// are in a file for each subject.
import server/scenarios { CommandResult, run_command, start_command, write_file }
import ./command { one_exit, one_exit_output }
import ./helpers { log_of, walk_through }

pub fn with_tool(scene: fn()) { scenarios.run(main, autostart: false, scene) }

const example_items: [u8] = embed "../example/items.csv"
const example_reads: [u8] = embed "../example/reads.csv"
const example_output: [u8] = embed "../example/output.jsonl"

test "the example in README.md" with scenarios {
  with_tool(() => {
    write_file("items", example_items)
    write_file("reads", example_reads)
    expect run_command("--items items reads").stdout.bytes == example_output
  })
}

test "the second of two successive exits is flagged" with scenarios {
  with_tool(() => {
    reads = one_exit()
      + walk_through("dock", "A1", :inside, 1h)
      + walk_through("main", "A1", :outside, 2h)
      + walk_through("main", "A1", :inside, 3h)

    lines =
      run_command("", input: log_of(reads)).stdout.lines().filter(line => line.contains("crossing"))
    expect lines.map(line => line.contains(`"missed_return":true`)) == [false, true, false, false]
  })
}

test "--explain adds the visits that had no crossing" with scenarios {
  with_tool(() => {
    log = log_of(one_exit() + walk_through("main", "B2", :inside, 1h)[..8])
    visit = `{"event":"sat_nearby","start":"2027-01-07T09:00:00.000Z",`
      + `"end":"2027-01-07T09:00:02.000Z","door":"main","tag":"B2","type":"unknown",`
      + `"inside_reads":8,"outside_reads":0}`

    expect run_command("", input: log) == CommandResult { stdout: one_exit_output() }
    expect run_command("--explain", input: log)
      == CommandResult { stdout: "{one_exit_output()}{visit}\n" }
  })
}

test "a reader that goes away ends the tool with 141" with scenarios {
  with_tool(() => {
    write_file("log", log_of(one_exit()))
    process = start_command("log")
    process.close_output()
    expect process.wait_for_exit(1m) == 141
  })
}
