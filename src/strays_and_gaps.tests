// Whole runs with a read too many, or a few too few.
import server/scenarios { CommandResult, run_command }
import ./command { lone_crossing, one_exit, one_exit_output }
import ./helpers { log_of, start }
import ./main { with_tool }
import ./reads { Name, Read, Side, Strength }
import ./stretches { Stretch, reads_of }

fn stray_read(tag: Name, side: Side, after: Duration) -> Read {
  Read { time: start() + after, door: "main", side, tag, strength: -62 }
}

test "one stray read after an item has left doesn't lose its exit" with scenarios {
  reads = one_exit() + [stray_read("A1", :inside, each(4500ms, 6s))]
  with_tool(() => {
    expect run_command("", input: log_of(reads)) == CommandResult { stdout: one_exit_output() }
  })
}

test "one stray read before an item arrives doesn't lose its exit" with scenarios {
  reads = [stray_read("A1", :outside, -3s)] + one_exit()
  with_tool(() => {
    expect run_command("", input: log_of(reads)) == CommandResult { stdout: one_exit_output() }
  })
}

test "one stray read before a sheet is parked in the room doesn't make it enter" with scenarios {
  reads = [stray_read("S1", :outside, -3s)]
    + reads_of([Stretch(2s, -60, none), Stretch(30s, -50, -72)], per_second: 2)

  // That read is the outside antenna's whole spell, so the visit is unsure.
  stdout = `{"event":"unsure","start":"2027-01-07T07:59:57.000Z","end":"2027-01-07T08:00:31.750Z",`
    + `"door":"main","tag":"S1","type":"unknown","inside_reads":64,"outside_reads":61,`
    + `"direction":"entry","inside_best":-50,"outside_best":-62}`
    + "\n"
  with_tool(() => {
    expect run_command("", input: log_of(reads)) == CommandResult { stdout }
  })
}

// A busy reader's antennas take turns to read a sheet, so many seconds apart, for a minute and a
// half. The reads that are due at the `missed` seconds are lost.
fn seldom_reads(turns: [(Side, Strength)], apart: Int, missed: [Int]) -> List<Read> {
  var heard = List<Read>()
  for turn in 0..=90 / apart {
    (side, strength) = turns[turn % 2]
    if not missed.has(turn * apart) {
      heard.push(Read {
        time: start() + 1s * turn * apart,
        door: "main",
        side,
        tag: "S1",
        strength,
      })
    }
  }

  heard
}

fn parked_with_a_gap() -> List<Read> {
  seldom_reads([(:inside, -52), (:outside, -62)], apart: 1, missed: [62, 64, 66, 90])
}

test "a parked sheet doesn't leave because three reads are missing" with scenarios {
  with_tool(() => {
    expect run_command("", input: log_of(parked_with_a_gap())) == CommandResult {}
  })
}

test "a parked sheet's real exit isn't lost because three reads were missing" with scenarios {
  leaving = [Stretch(2s, -52, -62), Stretch(4s, -70, -46)]
  reads = parked_with_a_gap() + reads_of(leaving, from: start() + 90s)
  stdout = lone_crossing(1, 92s, "exit")
  with_tool(() => {
    expect run_command("", input: log_of(reads)) == CommandResult { stdout }
  })
}

test "a sheet in the doorway doesn't cross because one read is missing" with scenarios {
  reads = seldom_reads([(:outside, -53), (:inside, -54)], apart: 2, missed: [64])
  with_tool(() => {
    expect run_command("", input: log_of(reads)) == CommandResult {}
  })
}
