// These tests run the real main on a simulated machine.
import server/scenarios {
  CommandResult, check_all_or_nothing, read_file_bytes, run_command, start_command, write_file,
}
import ./command {
  count_crossings, expect_lines, expect_refused, log_in_order, lone_crossing, next_day_exit,
  next_day_output, one_exit, one_exit_output, save_one_exit,
}
import ./helpers { Few, UpToSix, log_of, slip_through, start, walk_through }
import ./reads { Decibels, Name, Read, Side, Strength }
import ./stretches { Stretch, reads_of }

pub fn with_tool(scene: fn()) { scenarios.run(main, autostart: false, scene) }

const example_items: [u8] = embed "../example/items.csv"
const example_reads: [u8] = embed "../example/reads.csv"
const example_output: [u8] = embed "../example/output.jsonl"

test "the example in README.md" with scenarios {
  with_tool(() => {
    write_file("items", example_items)
    write_file("reads", example_reads)
    expect run_command("--items items reads").stdout.bytes == example_output
  })
}

test "the second of two successive exits is flagged" with scenarios {
  with_tool(() => {
    reads = one_exit()
      + walk_through("dock", "A1", :inside, 1h)
      + walk_through("main", "A1", :outside, 2h)
      + walk_through("main", "A1", :inside, 3h)

    lines =
      run_command("", input: log_of(reads)).stdout.lines().filter(line => line.contains("crossing"))
    expect lines.map(line => line.contains(`"missed_return":true`)) == [false, true, false, false]
  })
}

test "--explain adds the visits that had no crossing" with scenarios {
  with_tool(() => {
    log = log_of(one_exit() + walk_through("main", "B2", :inside, 1h)[..8])
    visit = `{"event":"sat_nearby","start":"2027-01-07T09:00:00.000Z",`
      + `"end":"2027-01-07T09:00:02.000Z","door":"main","tag":"B2","type":"unknown",`
      + `"inside_reads":8,"outside_reads":0}`

    expect run_command("", input: log) == CommandResult { stdout: one_exit_output() }
    expect run_command("--explain", input: log)
      == CommandResult { stdout: "{one_exit_output()}{visit}\n" }
  })
}

test "a reader that goes away ends the tool with 141" with scenarios {
  with_tool(() => {
    write_file("log", log_of(one_exit()))
    process = start_command("log")
    process.close_output()
    expect process.wait_for_exit(1m) == 141
  })
}

fn expect_crossings(stretches: [Stretch], crossings: [(Duration, Str)], per_second: Int = 2) {
  expect_crossings_in(reads_of(stretches, per_second), crossings)
}

// Expects the sheet to cross at just these times and in these directions, with none flagged.
fn expect_crossings_in(reads: [Read], crossings: [(Duration, Str)]) {
  var stdout = ""
  for index, (after, direction) in crossings {
    stdout.add(lone_crossing(index + 1, after, direction))
  }

  with_tool(() => {
    expect run_command("", input: log_of(reads)) == CommandResult { stdout }
  })
}

test "a sheet that's wheeled out after a reflection exits" with scenarios {
  wait = each(20, 3620)
  expect_crossings(
    [
      Stretch(20s, -50, -62),
      Stretch(8s, -50, -42),
      Stretch(1s * wait, -50, -62),
      Stretch(3s, -62, -50),
    ],
    [(28250ms + 1s * wait, "exit")],
  )
}

test "a sheet that's wheeled back into the room after a reflection doesn't enter" with scenarios {
  expect_crossings(
    [
      Stretch(20s, -50, -62),
      Stretch(8s, -50, -42),
      Stretch(20s, -50, -62),
      Stretch(2s, -42, -66),
      Stretch(2s, -60, none),
    ],
    [],
  )
}

test "a reflection outside the room doesn't lead to a missed return" with scenarios {
  exit: List<Stretch> = [Stretch(2s, -50, -62), Stretch(2s, -62, -50)]
  outside: List<Stretch> = [
    Stretch(56s, none, none),
    Stretch(20s, -62, -50),
    Stretch(30s, -42, -50),
    Stretch(20s, -62, -50),
  ]
  entry: List<Stretch> = [Stretch(3s, -50, -62), Stretch(47s, none, none)]
  expect_crossings(exit + outside + entry + exit, [
    (2250ms, "exit"),
    (130250ms, "entry"),
    (182250ms, "exit"),
  ])
}

test "a sheet may cross soon after it's first heard" with scenarios {
  expect_crossings([Stretch(2s, -45, -57), Stretch(2s, -57, -45)], [(2250ms, "exit")])
}

test "a sheet that the farther antenna heard first may cross" with scenarios {
  expect_crossings(
    [Stretch(1s, -62, none), Stretch(20s, -62, -50), Stretch(3s, -50, -62)],
    [(21250ms, "entry")],
  )
}

test "a person by the antenna doesn't make a newly parked sheet leave" with scenarios {
  blocked: List<Stretch> = [Stretch(5s, -45, -57), Stretch(8s, none, -57), Stretch(20s, -45, -57)]
  expect_crossings(blocked, [])
  expect_crossings(blocked + [Stretch(3s, -57, -45)], [(33250ms, "exit")])
}

test "a person by the antenna doesn't make a cart that has just been wheeled up leave"
    with scenarios {
  expect_crossings(
    [
      Stretch(2s, -60, -72),
      Stretch(2s, -52, -64),
      Stretch(5s, -45, -57),
      Stretch(8s, none, -57),
      Stretch(10s, -45, -57),
    ],
    [],
  )
}

test "a sheet that's blocked as it's wheeled away doesn't exit a second time" with scenarios {
  parked_outside: List<Stretch> = [Stretch(2s, -50, -62), Stretch(10s, -62, -50)]
  expect_crossings(parked_outside + [Stretch(40s, -62, none), Stretch(2s, -72, -44)], [
    (2250ms, "exit"),
  ])
}

const wheeled_out: List<Stretch> = [
  Stretch(1s, -45, -52),
  Stretch(1s, -52, -45),
  Stretch(2s, -62, -50),
]

test "two people whose stays overlap don't make a parked sheet exit" with scenarios {
  blocked: List<Stretch> = [
    Stretch(20s, -50, -62),
    Stretch(20s, -50, -80),
    Stretch(20s, -70, -80),
    Stretch(20s, -70, -62),
    Stretch(40s, -50, -62),
  ]
  expect_crossings(blocked + wheeled_out, [(121500ms, "exit")], per_second: 4)
}

test "nor does a person who comes after a steel cart was left by the door" with scenarios {
  blocked: List<Stretch> = [
    Stretch(20s, -50, -62),
    Stretch(40s, -50, -53),
    Stretch(10s, -70, -53),
    Stretch(20s, -50, -53),
  ]
  (after, crossings): (List<Stretch>, List<(Duration, Str)>) =
    each(([], []), (wheeled_out, [(91500ms, "exit")]))
  expect_crossings(blocked + after, crossings, per_second: 4)
}

test "two reflections that overlap don't lose a later exit" with scenarios {
  reflected: List<Stretch> = [
    Stretch(20s, -50, -62),
    Stretch(20s, -42, -62),
    Stretch(20s, -42, -48),
    Stretch(20s, -50, -48),
    Stretch(40s, -50, -62),
  ]
  expect_crossings(reflected + wheeled_out, [(121500ms, "exit")], per_second: 4)
}

// A sheet is read once a second by one antenna for so long, and then by the other for ten seconds.
// That one also hears a reflection, from 10 s until `reflected`.
fn reflected_reads(tag: Name, from: Side, parked: Int, reflected: Int) -> List<Read> {
  var heard = List<Read>()
  for second in 0..parked + 10 {
    read = Read { time: start() + 1s * second, door: "main", side: from, tag, strength: -50 }
    if second < parked { heard.push(read) }
    if second >= parked or 10 <= second < reflected {
      heard.push(Read { ..read, time: read.time + 400ms, side: from.opposite() })
    }
  }

  heard
}

const after_reflections_lines: List<Text> = [
  `{"event":"crossing","cartload":1,"time":"2027-01-07T08:01:00.000Z","door":"main","direction":"exit","tag":"S1","type":"unknown","missed_return":false}`,
  `{"event":"cartload","cartload":1,"start":"2027-01-07T08:01:00.000Z","end":"2027-01-07T08:01:00.000Z","door":"main","direction":"exit","items":1,"counts":{"unknown":1}}`,
  `{"event":"crossing","cartload":2,"time":"2027-01-07T08:01:10.000Z","door":"main","direction":"entry","tag":"S2","type":"unknown","missed_return":false}`,
  `{"event":"cartload","cartload":2,"start":"2027-01-07T08:01:10.000Z","end":"2027-01-07T08:01:10.000Z","door":"main","direction":"entry","items":1,"counts":{"unknown":1}}`,
]

test "a reflection of a sheet that's read once a second doesn't lose its crossing" with scenarios {
  reads = reflected_reads("S1", :inside, parked: 60, reflected: 15)
    + reflected_reads("S2", :outside, parked: 70, reflected: 30)
  with_tool(() => expect_lines("", log_in_order(reads), after_reflections_lines))
}

// Four reads a second, which are alternately this far below the stretch's levels and above them.
fn wavering_reads(stretches: [Stretch], by: Decibels = 1) -> List<Read> {
  reads_of(stretches).map(read => {
    Read { ..read, strength: read.strength + if read.time.ms() % 500 == 0 { -by } else { by } }
  })
}

const stood_by: List<Stretch> = [Stretch(24s, -57, -71), Stretch(7s, -72, -71)]

const wheeled_through: List<Stretch> = [
  Stretch(1s, -72, -60),
  Stretch(1s, -70, -54),
  Stretch(1s, -74, -60),
  Stretch(1s, none, -67),
]

const fetched: List<Stretch> = stood_by + wheeled_through + [Stretch(2s, none, -74)]

test "a sheet exits though whoever fetches it stands by the antenna" with scenarios {
  expect_crossings_in(wavering_reads(fetched), [(31250ms, "exit")])
}

test "one enters like that too, so its next exit isn't flagged" with scenarios {
  entry = wavering_reads(fetched)
    .map(read => Read { ..read, time: read.time + 1m, side: read.side.opposite() })
  expect_crossings_in(
    walk_through("main", "S1", :inside, 0s) + entry + walk_through("main", "S1", :inside, 3m),
    [(2500ms, "exit"), (91250ms, "entry"), (182500ms, "exit")],
  )
}

test "a fetched cart is one cartload, whichever of its items waver" with scenarios {
  towel = wavering_reads(fetched, by: 0).map(read => Read { ..read, tag: "T1" })
  log = log_of((wavering_reads(fetched, by: 2) + towel).sorted_by(read => read.time))
  lines = [
    `{"event":"crossing","cartload":1,"time":"2027-01-07T08:00:31.250Z","door":"main",`
      + `"direction":"exit","tag":"S1","type":"sheet","missed_return":false}`,
    `{"event":"crossing","cartload":1,"time":"2027-01-07T08:00:31.250Z","door":"main",`
      + `"direction":"exit","tag":"T1","type":"towel","missed_return":false}`,
    `{"event":"cartload","cartload":1,"start":"2027-01-07T08:00:31.250Z",`
      + `"end":"2027-01-07T08:00:31.250Z","door":"main","direction":"exit","items":2,`
      + `"counts":{"sheet":1,"towel":1}}`,
    `{"event":"stock","time":"2027-01-07T08:00:36.750Z","type":"sheet",`
      + `"in":0,"out":1,"overdue":0,"unseen":0}`,
    `{"event":"stock","time":"2027-01-07T08:00:36.750Z","type":"towel",`
      + `"in":0,"out":1,"overdue":0,"unseen":0}`,
  ]

  with_tool(() => {
    write_file("items", "tag,type\nS1,sheet\nT1,towel\n")
    expect run_command("--items items --stock", input: log)
      == CommandResult { stdout: lines.join("\n") + "\n" }
  })
}

test "a wavering sheet doesn't exit if it's fetched back into the room, or is only disturbed"
    with scenarios {
  stretches: List<Stretch> = each(
    stood_by + [Stretch(1s, -76, -75), Stretch(1s, -68, none), Stretch(1s, -74, none)],
    [
      Stretch(20s, -50, -62),
      Stretch(20s, -50, -80),
      Stretch(20s, -70, -80),
      Stretch(20s, -70, -62),
      Stretch(40s, -50, -62),
    ],
    [
      Stretch(20s, -50, -62),
      Stretch(40s, -50, -53),
      Stretch(10s, -70, -53),
      Stretch(20s, -50, -53),
    ],
    fetched + [Stretch(20s, -57, -71)],
    stood_by + wheeled_through + [Stretch(8s, none, -71)],
  )

  expect_crossings_in(wavering_reads(stretches), [])
}

test "nor if its reads stop, but don't show that it was wheeled through and away" with scenarios {
  ending: List<Stretch> = each(
    // Inside holds steady for five seconds.
    [
      Stretch(1s, -72, -60),
      Stretch(1s, -72, -54),
      Stretch(1s, -72, -60),
      Stretch(2s, -72, -67),
      Stretch(2s, none, -74),
    ],
    // Outside drops all at once, as at the end of a reflection.
    [Stretch(1s, -72, -60), Stretch(2s, -72, -54), Stretch(3s, none, -72)],
    // Outside doesn't outlast inside.
    [Stretch(1s, -72, -60), Stretch(1s, -72, -54), Stretch(1s, -72, -62), Stretch(1s, -72, -70)],
    // Outside never leads, and inside's last read is the stronger.
    [
      Stretch(1s, -58, -60),
      Stretch(1s, -58, -54),
      Stretch(1s, -58, -62),
      Stretch(1s, none, -69),
      Stretch(2s, none, -74),
    ],
    // Outside hasn't faded.
    [Stretch(3s, -72, -60), Stretch(3s, none, -60)],
    // Inside is already silent, and outside rises all at once.
    [
      Stretch(4s, none, -71),
      Stretch(1s, none, -54),
      Stretch(1s, none, -62),
      Stretch(1s, none, -70),
    ],
  )

  expect_crossings_in(wavering_reads(stood_by + ending), [])
}

fn stray_read(tag: Name, side: Side, after: Duration) -> Read {
  Read { time: start() + after, door: "main", side, tag, strength: -62 }
}

test "one stray read after an item has left doesn't lose its exit" with scenarios {
  reads = one_exit() + [stray_read("A1", :inside, each(4500ms, 6s))]
  with_tool(() => {
    expect run_command("", input: log_of(reads)) == CommandResult { stdout: one_exit_output() }
  })
}

test "one stray read before an item arrives doesn't lose its exit" with scenarios {
  reads = [stray_read("A1", :outside, -3s)] + one_exit()
  with_tool(() => {
    expect run_command("", input: log_of(reads)) == CommandResult { stdout: one_exit_output() }
  })
}

test "one stray read before a sheet is parked in the room doesn't make it enter" with scenarios {
  reads = [stray_read("S1", :outside, -3s)]
    + reads_of([Stretch(2s, -60, none), Stretch(30s, -50, -72)], per_second: 2)

  // That read is the outside antenna's whole spell, so the visit is unsure.
  stdout = `{"event":"unsure","start":"2027-01-07T07:59:57.000Z","end":"2027-01-07T08:00:31.750Z",`
    + `"door":"main","tag":"S1","type":"unknown","inside_reads":64,"outside_reads":61,`
    + `"direction":"entry","inside_best":-50,"outside_best":-62}`
    + "\n"
  with_tool(() => {
    expect run_command("", input: log_of(reads)) == CommandResult { stdout }
  })
}

// A busy reader's antennas take turns to read a sheet, so many seconds apart, for a minute and a
// half. The reads that are due at the `missed` seconds are lost.
fn seldom_reads(turns: [(Side, Strength)], apart: Int, missed: [Int]) -> List<Read> {
  var heard = List<Read>()
  for turn in 0..=90 / apart {
    (side, strength) = turns[turn % 2]
    if not missed.has(turn * apart) {
      heard.push(Read {
        time: start() + 1s * turn * apart,
        door: "main",
        side,
        tag: "S1",
        strength,
      })
    }
  }

  heard
}

fn parked_with_a_gap() -> List<Read> {
  seldom_reads([(:inside, -52), (:outside, -62)], apart: 1, missed: [62, 64, 66, 90])
}

test "a parked sheet doesn't leave because three reads are missing" with scenarios {
  with_tool(() => {
    expect run_command("", input: log_of(parked_with_a_gap())) == CommandResult {}
  })
}

test "nor is its real exit lost" with scenarios {
  leaving = [Stretch(2s, -52, -62), Stretch(4s, -70, -46)]
  reads = parked_with_a_gap() + reads_of(leaving, from: start() + 90s)
  stdout = lone_crossing(1, 92s, "exit")
  with_tool(() => {
    expect run_command("", input: log_of(reads)) == CommandResult { stdout }
  })
}

test "a sheet in the doorway doesn't cross because one read is missing" with scenarios {
  reads = seldom_reads([(:outside, -53), (:inside, -54)], apart: 2, missed: [64])
  with_tool(() => {
    expect run_command("", input: log_of(reads)) == CommandResult {}
  })
}

// What the first antenna hears of a sheet that's wheeled past it, four times a second. The sheet is
// at the threshold after 20 of them, and the second antenna hears the same in reverse.
const wheeled_past: List<Int> = [
  -73, -72, -71, -70, -69, -68, -66, -65, -63, -62, -60, -58, -56, -54, -51, -50, -48, -48, -49,
  -51,
  -54, -57, -61, -63, -65, -66, -68, -70, -71, -72, -74, -75, -76, -77, -78, -79, -80, -81, -82,
  -83,
  -84,
]

// The trip's position at each step, from 0 to 40.
fn going_out() -> List<Int> { List.filled_by(41, step => step) }
fn coming_in() -> List<Int> { going_out().reversed() }
fn out_and_back() -> List<Int> { going_out()[..25] + going_out()[..24].reversed() }

// The antennas' reads are off by `errors`, inside and outside. Those below -77 are lost.
fn trip(
  door: Name,
  tag: Name,
  after: Duration,
  path: [Int],
  errors: (Int, Int) = (0, 0),
) -> List<Read> {
  var heard = List<Read>()
  for step, at in path {
    time = start() + after + 250ms * step
    levels = [wheeled_past[at] + errors.0, wheeled_past[40 - at] + errors.1]
    for side in Side.all {
      strength = Decibels(levels[Int(side)])
      if strength >= -77 { heard.push(Read { time, door, side, tag, strength }) }
    }
  }

  heard
}

const two_items = "tag,type\nS1,sheet\nT1,towel\n"

test "a sheet that goes out past a weak antenna is unsure, and one that turns back isn't"
    with scenarios {
  reads =
    trip("main", "S1", 0s, going_out(), (-12, 0)) + trip("main", "T1", 1m, out_and_back(), (-12, 0))
  stdout = `{"event":"unsure","start":"2027-01-07T08:00:01.750Z","end":"2027-01-07T08:00:10.250Z",`
    + `"door":"main","tag":"S1","type":"sheet","inside_reads":18,"outside_reads":34,`
    + `"direction":"exit","inside_best":-60,"outside_best":-48}`
    + "\n"
  with_tool(() => {
    write_file("items", two_items)
    expect run_command("--items items", input: log_of(reads)) == CommandResult { stdout }
  })
}

test "with --explain, an unsure visit gets that line alone, and the rest are as before"
    with scenarios {
  parked = reads_of([Stretch(12s, -61, -66)], per_second: 2, from: start() + 1m)
  one_side = trip("main", "U1", 2m, going_out()).filter(read => read.side is :outside)
  reads = trip("main", "S1", 0s, out_and_back())
    + parked
    + one_side
    + trip("main", "T1", 3m, coming_in(), (0, -12))
  with_tool(() => {
    write_file("items", two_items)
    lines = run_command("--items items --explain", input: log_of(reads)).stdout.lines()
    expect lines.map(line => line.split('"').get(3))
      == ["turned_back", "sat_nearby", "sat_nearby", "unsure"]
    expect lines[3]
      == `{"event":"unsure","start":"2027-01-07T08:03:01.750Z","end":"2027-01-07T08:03:10.250Z",`
        + `"door":"main","tag":"T1","type":"towel","inside_reads":34,"outside_reads":18,`
        + `"direction":"entry","inside_best":-48,"outside_best":-60}`
  })
}

test "an offset finds the exit that a weak antenna lost" with scenarios {
  log = log_of(trip("main", "S1", 0s, going_out(), (-12, 0)))
  with_tool(() => {
    write_file("items", two_items)
    expect run_command("--items items --offset main:inside:12", input: log)
      == CommandResult { stdout: lone_crossing(1, 5500ms, "exit", kind: "sheet") }
  })
}

test "an offset is for one door, and an unsure entry doesn't count as a return" with scenarios {
  reads = trip("main", "S1", 0s, going_out())
    + trip("dock", "S1", 1m, coming_in(), (0, -15))
    + trip("main", "S1", 2m, going_out())
    + trip("bay:2", "S1", 3m, coming_in(), (15, 0))
  unsure = `{"event":"unsure","start":"2027-01-07T08:01:01.750Z","end":"2027-01-07T08:01:10.250Z",`
    + `"door":"dock","tag":"S1","type":"sheet","inside_reads":34,"outside_reads":14,`
    + `"direction":"entry","inside_best":-48,"outside_best":-63}`
    + "\n"
  stdout = lone_crossing(1, 5500ms, "exit", kind: "sheet")
    + unsure
    + lone_crossing(2, 2m + 5500ms, "exit", kind: "sheet", is_flagged: true)
    + lone_crossing(3, 3m + 5500ms, "entry", kind: "sheet", door: "bay:2")
  with_tool(() => {
    write_file("items", two_items)
    expect run_command("--items items --offset bay:2:inside:-15", input: log_of(reads))
      == CommandResult { stdout }
  })
}

test "an offset that's malformed, or is an antenna's second, stops the run" with scenarios {
  with_tool(() => {
    for offset in [
      "main:inside:12 --offset main:inside:3",
      "main:inside:3 --offset main:inside:3",
      "main:inside",
      "inside:3",
      ":inside:3",
      "main:left:3",
      "main:inside:",
      "main:inside:loud",
      "main:inside:nan",
      "main:inside:50.001",
      "main:inside:-50.001",
    ] {
      result = run_command("--offset {offset}", input: log_of(one_exit()))
      expect result.exit_code == 2 and result.stdout == "" and result.stderr.contains("--offset")
    }

    expect count_crossings("--offset main:inside:50 --offset dock:inside:-50", one_exit()) == 1
  })
}

type Thousandths = Decimal(3)
type Change = Int where -50_000 <= it <= 50_000  // In thousandths of a dB.

test "offsets give the same output as a log that was corrected" (
  inside: Change,
  outside: Change,
  errors: (Change, Change),
) with scenarios {
  changes = [Thousandths.units(inside), Thousandths.units(outside)]
  var raw = log_of([]), corrected = log_of([])
  for read in trip("a:b", "S1", 0s, going_out()) + trip("a", "S1", 1m, coming_in()) {
    error = if read.side is :inside { errors.0 } else { errors.1 }
    rssi = Thousandths.units(min(read.strength.units * 10 + error, 0))
    sum = if read.door == "a:b" { (rssi + changes[Int(read.side)]).clamp(-150, 0) } else { rssi }
    raw.add("{read.time},{read.door},{read.side.name},S1,{rssi}\n")
    corrected.add("{read.time},{read.door},{read.side.name},S1,{sum}\n")
  }

  with_tool(() => {
    write_file("raw", raw)
    offsets = "--offset a:b:inside:{changes[0]} --offset a:b:outside:{changes[1]}"
    expect run_command("--explain {offsets} raw") == run_command("--explain", input: corrected)
  })
}
