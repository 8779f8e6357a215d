// Whole runs in which whoever fetches parked linen blocks the antenna behind it.
import server/scenarios { CommandResult, run_command, write_file }
import ./command { expect_crossings_in, log_in_order, lone_crossing }
import ./helpers { log_of, walk_through }
import ./main { with_tool }
import ./reads { Decibels, Read }
import ./stretches { Stretch, reads_of }

// Four reads a second, which are alternately this far below the stretch's levels and above them.
fn wavering_reads(stretches: [Stretch], by: Decibels = 1) -> List<Read> {
  reads_of(stretches).map(read => {
    Read { ..read, strength: read.strength + if read.time.ms() % 500 == 0 { -by } else { by } }
  })
}

const stood_by: List<Stretch> = [Stretch(24s, -57, -71), Stretch(7s, -72, -71)]

const wheeled_through: List<Stretch> = [
  Stretch(1s, -72, -60),
  Stretch(1s, -70, -54),
  Stretch(1s, -74, -60),
  Stretch(1s, none, -67),
]

const fetched: List<Stretch> = stood_by + wheeled_through + [Stretch(2s, none, -74)]

test "a sheet exits though whoever fetches it stands by the antenna" with scenarios {
  expect_crossings_in(wavering_reads(fetched), [(31250ms, "exit")])
}

test "a sheet that's fetched into the room enters, so its next exit isn't flagged" with scenarios {
  entry = wavering_reads(fetched)
    .map(read => Read { ..read, time: read.time + 1m, side: read.side.opposite() })
  expect_crossings_in(
    walk_through("main", "S1", :inside, 0s) + entry + walk_through("main", "S1", :inside, 3m),
    [(2500ms, "exit"), (91250ms, "entry"), (182500ms, "exit")],
  )
}

test "a fetched cart is one cartload, whichever of its items waver" with scenarios {
  towel = wavering_reads(fetched, by: 0).map(read => Read { ..read, tag: "T1" })
  log = log_of((wavering_reads(fetched, by: 2) + towel).sorted_by(read => read.time))
  lines = [
    `{"event":"crossing","cartload":1,"time":"2027-01-07T08:00:31.250Z","door":"main",`
      + `"direction":"exit","tag":"S1","type":"sheet","missed_return":false}`,
    `{"event":"crossing","cartload":1,"time":"2027-01-07T08:00:31.250Z","door":"main",`
      + `"direction":"exit","tag":"T1","type":"towel","missed_return":false}`,
    `{"event":"cartload","cartload":1,"start":"2027-01-07T08:00:31.250Z",`
      + `"end":"2027-01-07T08:00:31.250Z","door":"main","direction":"exit","items":2,`
      + `"counts":{"sheet":1,"towel":1}}`,
    `{"event":"stock","time":"2027-01-07T08:00:36.750Z","type":"sheet",`
      + `"in":0,"out":1,"overdue":0,"unseen":0}`,
    `{"event":"stock","time":"2027-01-07T08:00:36.750Z","type":"towel",`
      + `"in":0,"out":1,"overdue":0,"unseen":0}`,
  ]

  with_tool(() => {
    write_file("items", "tag,type\nS1,sheet\nT1,towel\n")
    expect run_command("--items items --stock", input: log)
      == CommandResult { stdout: lines.join("\n") + "\n" }
  })
}

test "a later crossing at another door is printed after a fetched sheet's" with scenarios {
  log = log_in_order(wavering_reads(fetched) + walk_through("dock", "T1", :outside, 30s))
  stdout =
    lone_crossing(1, 31250ms, "exit") + lone_crossing(2, 32500ms, "entry", tag: "T1", door: "dock")
  with_tool(() => {
    expect run_command("", input: log) == CommandResult { stdout }
  })
}

test "a wavering sheet doesn't exit if it's fetched back into the room, or is only disturbed"
    with scenarios {
  stretches: List<Stretch> = each(
    stood_by + [Stretch(1s, -76, -75), Stretch(1s, -68, none), Stretch(1s, -74, none)],
    [
      Stretch(20s, -50, -62),
      Stretch(20s, -50, -80),
      Stretch(20s, -70, -80),
      Stretch(20s, -70, -62),
      Stretch(40s, -50, -62),
    ],
    [
      Stretch(20s, -50, -62),
      Stretch(40s, -50, -53),
      Stretch(10s, -70, -53),
      Stretch(20s, -50, -53),
    ],
    fetched + [Stretch(20s, -57, -71)],
    stood_by + wheeled_through + [Stretch(8s, none, -71)],
  )

  expect_crossings_in(wavering_reads(stretches), [])
}

test "a sheet doesn't exit if its reads stop without showing that it went through and away"
    with scenarios {
  ending: List<Stretch> = each(
    // Inside holds steady for five seconds.
    [
      Stretch(1s, -72, -60),
      Stretch(1s, -72, -54),
      Stretch(1s, -72, -60),
      Stretch(2s, -72, -67),
      Stretch(2s, none, -74),
    ],
    // Outside drops all at once, as at the end of a reflection.
    [Stretch(1s, -72, -60), Stretch(2s, -72, -54), Stretch(3s, none, -72)],
    // Outside doesn't outlast inside.
    [Stretch(1s, -72, -60), Stretch(1s, -72, -54), Stretch(1s, -72, -62), Stretch(1s, -72, -70)],
    // Outside never leads, and inside's last read is the stronger.
    [
      Stretch(1s, -58, -60),
      Stretch(1s, -58, -54),
      Stretch(1s, -58, -62),
      Stretch(1s, none, -69),
      Stretch(2s, none, -74),
    ],
    // Outside hasn't faded.
    [Stretch(3s, -72, -60), Stretch(3s, none, -60)],
    // Inside is already silent, and outside rises all at once.
    [
      Stretch(4s, none, -71),
      Stretch(1s, none, -54),
      Stretch(1s, none, -62),
      Stretch(1s, none, -70),
    ],
  )

  expect_crossings_in(wavering_reads(stood_by + ending), [])
}
