import server/scenarios {
  CommandResult, check_all_or_nothing, read_file_bytes, run_command, start_command, write_file,
}
import ./command {
  expect_refused, next_day_exit, next_day_output, one_exit, one_exit_output, save_one_exit,
}
import ./helpers { log_of }
import ./main { with_tool }

test "a register is carried on from, and only --save changes it" with scenarios {
  with_tool(() => {
    save_one_exit("kept")
    before = read_file_bytes("kept")
    expected = CommandResult { stdout: next_day_output() }
    for arguments in ["", "--save next", "--save next"] {
      expect run_command("--resume kept {arguments}", input: next_day_exit()) == expected
      expect read_file_bytes("kept") == before
    }

    expect run_command("--resume kept --save kept", input: next_day_exit()) == expected
    expect read_file_bytes("kept") == read_file_bytes("next")
    expect read_file_bytes("kept") != before
  })
}

test "a log that was already counted stops the run, even if its first reads are in two files"
    with scenarios {
  with_tool(() => {
    save_one_exit("kept")
    before = read_file_bytes("kept")
    write_file("first", log_of(one_exit()[..1]) + "oops\n")
    write_file("second", log_of(one_exit()[1..]))
    expect run_command("--resume kept --save kept first second") == CommandResult {
      exit_code: 2,
      stderr: """
        linen: first:2: skipped: it's late, since the register's clock is 2027-01-07T08:00:03.500Z
        linen: first:3: skipped: expected 5 cells, but found 1
        linen: second: this log was already counted, or is out of turn: the register's clock is 2027-01-07T08:00:03.500Z

        """,
    }

    expect read_file_bytes("kept") == before
  })
}

test "reads that overlap the last run are skipped, and the register is still saved" with scenarios {
  with_tool(() => {
    save_one_exit("kept")
    write_file("overlap", log_of(one_exit()[6..]))
    write_file("log", next_day_exit())
    result = run_command("--resume kept --save kept overlap log")
    expect result.exit_code == 1 and result.stdout == next_day_output()
    expect result.stderr.count("skipped: it's late") == 9
    expect run_command("--resume kept log").stderr.contains("already")
  })
}

test "a file that isn't a whole register is neither resumed nor replaced" with scenarios {
  with_tool(() => {
    save_one_exit("kept")
    saved = read_file_bytes("kept") else panic("it was saved")
    expect_refused("--resume other --save other", "other")
    expect_refused("--save kept", "kept")
    for contents in [saved[..0], saved[..saved.size - 1], "tag,type\nS1,sheet\n".bytes] {
      write_file("other", contents)
      expect_refused("--resume other --save fresh", "other")
      expect_refused("--resume kept --save other", "other")
      expect_refused("--save other", "other")
    }
  })
}

test "a run that stops partway, or whose reader goes away, saves nothing" with scenarios {
  with_tool(() => {
    save_one_exit("kept")
    before = read_file_bytes("kept")
    write_file("log", next_day_exit())
    expect run_command("--resume kept --save kept log missing").exit_code == 2

    process = start_command("--resume kept --save kept log")
    process.close_output()
    expect process.wait_for_exit(1m) == 141
    expect read_file_bytes("kept") == before
  })
}

test "a save that fails gives exit code 2, after the output" with scenarios {
  with_tool(() => {
    result = run_command("--save nowhere/kept", input: log_of(one_exit()))
    expect result.exit_code == 2 and result.stdout == one_exit_output()
    expect result.stderr.contains("nowhere/kept")
  })
}

test "a kill, a power cut or a failing disk leaves the old register or the new" with scenarios {
  with_tool(() => {
    save_one_exit("kept")
    expect run_command("--resume kept --save next").exit_code == 0
    write_file("log", next_day_exit())
    check_all_or_nothing(each("--resume kept --save next log", "--resume kept --save kept log"))
  })
}

test "of two runs at once on one register, neither loses the other's crossings" with scenarios {
  with_tool(() => {
    save_one_exit("kept")
    before = read_file_bytes("kept")
    slow = start_command("--resume kept --save kept")
    scenarios.wait(1s)
    expect run_command("--resume kept --save kept", input: next_day_exit()).exit_code == 0
    after = read_file_bytes("kept")

    slow.close_input()
    expect slow.wait_for_exit(1m) == 2 and slow.stderr().contains("couldn't save")
    expect read_file_bytes("kept") == after and after != before
  })
}
